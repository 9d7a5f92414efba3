# Notes

## Open questions about the spec
- **Should a history list a strike from below the last name, if the certificate came up short?** Say that three names are asked for, and only Ann is left because Bob, who stood below her, was struck. He would have been certified, but the history doesn't list him, as he didn't stand above its last name. The journal doesn't record how many names were asked for.

## Rules that must always hold
1. No nonveteran is selected over a higher-standing preference eligible on the same certificate, unless an approved objection names that eligible for that certificate.
2. A higher score always stands higher, and a preference eligible stands above a nonveteran with an equal score.
3. A certificate lists the top of its register, in order, and skips nobody.
4. No certificate is lost. Each stays outstanding until it's closed, once, by selection, return or cancellation, and then it never changes.
5. Nobody is selected unless they're on the certificate and still on the register.
6. A change that was confirmed survives any crash, and its loss to damage is reported. One that was refused leaves no trace.
7. Replay gives the same register order and certificate states that the original session held.
8. A history shows every strike that took someone from a place above the certificate's last name, unless they were put back or selected before the issue.
9. A closed certificate's history never changes, whatever is recorded later.
10. Only `init` accepts a journal that has no count.

## Other rules
- Ids are ASCII letters, digits and `- _ . /`. They're compared as text, so case matters and `c10` comes before `c2`.
- A candidate's id belongs to one register, so being selected from one doesn't affect another. A certificate's id is never used twice in a journal.
- A score is zero or more, with at most two decimal places. A name or a reason is one line that isn't blank, and invisible characters count as blank.
- The score that staff enter is final, so no preference points are added. All categories of preference rank alike. Other ties go to the earlier date of application, and then to the id.
- A certificate has fewer names than were asked for if the register does, and an empty register can't be certified.
- A candidate may be on several open certificates, and can't be selected from the others after leaving the register.
- A preference eligible who has left the register, by a strike or a selection elsewhere, still blocks a nonveteran on an open certificate. Staff can get an objection approved, or cancel the certificate and issue a new one.
- Nothing closes a certificate automatically. It's listed as outstanding until staff close it.
- All of a certificate's selections are recorded at once. A preference eligible who is among them isn't passed over. Choosing one preference eligible over another needs no objection.
- To correct an entry, strike it and add it again. Anyone who was struck or selected may be added again, but while they're on an open certificate, only with the same details.
- An objection can only name a preference eligible on an open certificate. After a denial another may be filed, but an approval is final. One that's still waiting when the certificate closes lapses.
- A history begins with the strikes of rule 8, in the journal's order and however old, each with the entry as it was when struck. Being put back means being added to that register with the same score, category of preference and date of application, under any name. Only a selection from that register counts.
- It then runs from the issue to the closing, with times in UTC. It includes strikes, selections elsewhere and any add, which it calls a restoration, of the certificate's names and of those whose strikes it lists. It leaves out refused commands.
- An entry that can't be read, or that the rules refuse, stops every command as damage does.
