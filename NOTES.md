# Notes

## Open questions about the spec
None.

## Rules that must always hold
1. No nonveteran is selected over a higher-standing preference eligible on the same certificate, unless an approved objection names that eligible for that certificate.
2. A higher score always stands higher, and a preference eligible stands above a nonveteran with an equal score.
3. A certificate lists the top of its register, in order. It skips nobody except for a declination that it inherited, and its history shows each one.
4. No certificate is lost. Each stays outstanding until it's closed, once, by selection, return or cancellation, and then it never changes.
5. Nobody is selected unless they're on the certificate and still on the register.
6. A change that was confirmed survives any crash, and its loss to damage is reported. One that was refused leaves no trace.
7. Replay gives the same register order and certificate states that the original session held.
8. A history shows every strike that took someone from a place above the certificate's last name, unless they were put back or selected before the issue. If the certificate has fewer names than were asked for, that goes for any place on its register, unless it was issued by a version that didn't record that number.
9. Nothing that's recorded after a certificate's closing alters its history.
10. Only `init` accepts a journal that has no count.
11. Nobody is selected from a certificate while their declination stands on it.
12. A reissue closes the old certificate and opens the new one together or not at all, even in a crash.
13. A change of title moves nobody on any register, and alters no certificate's names, status or allowed selections.
14. No stream of reports can keep a change waiting, and no report shows a change that's still being saved.
15. A history only calls someone restored if they came back with the details that the certificate gives them.
16. A folder whose count shows confirmed entries is never said to have no journal.

## Other rules
- Ids are ASCII letters, digits and `- _ . /`. They're compared as text, so case matters and `c10` comes before `c2`.
- A candidate's id belongs to one register, so being selected from one doesn't affect another. A certificate's id is never used twice in a journal.
- A score is zero or more, with at most two decimal places.
- A letter is what Unicode calls one, unless it prints as nothing, and a digit is a decimal one. So `²` and `Ⅷ` are neither. Text that has none is refused for that, even if it holds a control character too. Text that isn't valid UTF-8 is refused with a message of its own.
- A register may be given any title but exactly the one that it has, where case and spaces count. It may be an earlier one, or another register's. The register keeps its place in `registers`.
- The score that staff enter is final, so no preference points are added. All categories of preference rank alike. Other ties go to the earlier date of application, and then to the id.
- A certificate has fewer names than were asked for if the register has too few to certify, and it can't be issued or reissued with none.
- A candidate may be on several open certificates, and can't be selected from the others after leaving the register.
- A preference eligible who has left the register, by a strike or a selection elsewhere, still blocks a nonveteran on an open certificate. Staff can get an objection approved, or cancel the certificate and issue a new one.
- Nothing closes a certificate automatically. It's listed as outstanding until staff close it.
- All of a certificate's selections are recorded at once. A preference eligible who is among them isn't passed over. Choosing one preference eligible over another needs no objection.
- To correct an entry, strike it and add it again. Anyone who was struck or selected may be added again, but while they're on an open certificate, only with the same details.
- An objection can only name a preference eligible on an open certificate. After a denial another may be filed, but an approval is final. One that's still waiting when the certificate closes lapses.
- Any of an open certificate's names may decline it, even after leaving the register, unless their declination already stands. They keep their place on the register and on other certificates. A preference eligible who declined still blocks a nonveteran on that certificate, and may be objected to.
- A declination stands until it's withdrawn, which can only be done on an open certificate. One of its names may then be selected, or decline again. Withdrawing an inherited declination changes neither the names nor the allowed selections, but the next reissue considers that candidate again.
- A reissue is to the same manager, from the register as it is then, and needs no declination. It inherits every declination that stands on the old certificate, including inherited ones, but no objection or approval. It leaves those candidates out even if they were added again with other details. A plain issue inherits nothing.
- By default a reissue asks for as many names as the old certificate did, or for as many as that has if the number wasn't recorded.
- An open certificate's status gives those of its own names whose declinations stand, in rank order.
- A history's first line has the register's title as it is now if the certificate is open, and otherwise as it was at the closing.
- A history begins with the strikes of rule 8 and the declinations that the certificate inherited, together in the journal's order and however old. A declination is listed whatever the candidate's rank, and even if it's withdrawn after the issue, with the time, certificate and reason with which it was recorded. A strike has the entry as it was when struck. Being put back means being added to that register with the same score, category of preference and date of application, under any name. Only a selection from that register counts.
- It then runs from the issue to the closing, with times in UTC. It includes strikes, selections elsewhere and any add of the certificate's names and of those whose strikes or inherited declinations it lists. It includes each change of its register's title in that time, with the old and the new. It leaves out refused commands.
- `init` waits for its turn as a change does. A command says just once, on standard error, that it's waiting.
- A change makes a missing journal.queue even if the rules then refuse it, but not if one of the journal's other files is missing. A report never makes it.
- A count that can't be read is reported as damaged even if journal.0 and journal.1 are missing too, since it may have counted entries.
- An entry that can't be read, or that the rules refuse, stops every command as damage does.
