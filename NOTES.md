# Notes

## Open questions about the spec
None.

## Rules that must always hold
1. No nonveteran is selected over a higher-standing preference eligible on the same certificate, unless an approved objection names that eligible for that certificate.
2. A higher score always stands higher, and a preference eligible stands above a nonveteran with an equal score.
3. A certificate lists the top of its register, in order. It skips nobody except for a declination that it inherited.
4. No certificate is lost. Each stays open until staff close it, once, by selection, return or cancellation. After that neither it nor its history changes.
5. Nobody is selected unless they're on the certificate and still on the register, and no declination of theirs stands on it.
6. A change is saved wholly or not at all, even in a crash, so a reissue never closes one certificate without opening the other. One that was confirmed survives any crash, and its loss to damage is reported. One that was refused leaves no trace.
7. Replay gives the same register order and certificate states that the original session held.
8. A history begins with every declination that the certificate inherited and every strike that took someone from a place above its last name, together in the journal's order and however old.
   - A declination is listed whatever the candidate's rank, and even if it's withdrawn after the issue. It has the time, certificate and reason with which it was recorded.
   - A strike has the entry as it was when struck. If the certificate records that more names were asked for than it has, a strike from any place on its register counts.
   - A strike is left out just if, before the issue, the candidate was selected from that register or put back on it. Being put back means being added with the same score, category of preference and date of application, under any name.
9. A history only calls someone restored if they came back with the details that the certificate gives them.
10. A change of title moves nobody on any register, and alters no certificate's names, status or allowed selections.
11. Only `init` accepts a journal that has no count, and a folder whose count shows confirmed entries is never said to have no journal.
12. No stream of reports can keep a change waiting, and no report shows a change that's still being saved.

## Other rules

### Values
- Ids are ASCII letters, digits and `- _ . /`. They're compared as text, so case matters and `c10` comes before `c2`.
- A candidate's id belongs to one register, so being selected from one doesn't affect another. A certificate's id is never used twice in a journal.
- A score is zero or more, with at most two decimal places. It's final, so no preference points are added, and all categories of preference rank alike.
- A letter is what Unicode calls one, unless it prints as nothing, and a digit is a decimal one. So `²` and `Ⅷ` are neither. Text that has none is refused for that, even if it holds a control character too. Text that isn't valid UTF-8 is refused with a message of its own.
- Titles are compared exactly, so case and spaces count. A new title may be an earlier one, or another register's.

### Registers and certificates
- To correct an entry, strike it and add it again. Anyone who was struck or selected may be added again, but while they're on an open certificate, only with the same details.
- A certificate can't be issued or reissued with no names. A candidate may be on several open ones.
- All of a certificate's selections are recorded at once. Choosing one preference eligible over another needs no objection.
- A preference eligible who has left the register, by a strike or a selection elsewhere, still blocks a nonveteran on an open certificate. Staff can get an objection approved, or cancel the certificate and issue a new one.
- An objection can only name a preference eligible on an open certificate, even one who has declined it. After a denial another may be filed, but an approval is final. One that's still waiting when the certificate closes lapses.

### Declinations and reissues
- Any of an open certificate's names may decline it, even after leaving the register, unless their declination already stands.
- A declination can only be withdrawn on an open certificate. One of its names may then be selected, or decline again. Withdrawing an inherited declination changes neither the names nor the allowed selections.
- A reissue needs no declination. It leaves out those who declined even if they were added again with other details.

### Reports
- An open certificate's status gives those of its own names whose declinations stand, in rank order.
- From the issue to the closing, a history follows the certificate's names and those whose strikes or declinations it begins with. It includes each time that one of them is struck, added or selected elsewhere on that register. It leaves out refused commands.

### The journal
- `init` waits for its turn as a change does. A command says just once, on standard error, that it's waiting.
- A change makes a missing journal.queue even if the rules then refuse it, but not if one of the journal's other files is missing. A report never makes it.
- A count that can't be read is reported as damaged even if journal.0 and journal.1 are missing too, since it may have counted entries.
- An entry that can't be read, or that the rules refuse, stops every command as damage does.
