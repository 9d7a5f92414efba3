# Notes

## Open questions about the spec
- **Does a preference eligible still block a nonveteran after leaving the register?** One may be struck, or selected from another certificate, while a certificate that lists them is open. The spec gives one exception, an approved objection, so they still block. Otherwise a strike would be a way around the ruling. Staff can get an objection approved, or cancel the certificate and issue a new one.
- **Do preference points get added to a score?** The spec names none, so the score that staff enter is the final one, and all categories of preference rank alike.
- **What is the tie-breaking data?** Here it's the date of application, earliest first, and then the candidate's id.
- **How long may a certificate stay open?** The spec sets no deadline, and a ruling can take weeks. So a certificate stays open from one run to the next, and is listed as outstanding until staff close it. Nothing closes one automatically.

## Rules that must always hold
1. No nonveteran is selected over a higher-standing preference eligible on the same certificate, unless an approved objection names that eligible for that certificate.
2. A higher score always stands higher, and a preference eligible stands above a nonveteran with an equal score.
3. A certificate lists the top of its register, in order, and skips nobody.
4. No certificate is lost. Each stays outstanding until it's closed, once, by selection, return or cancellation, and then it never changes.
5. Nobody is selected unless they're on the certificate and still on the register.
6. A change that was confirmed survives any crash, and one that was refused leaves no trace.
7. Replay gives the same register order and certificate states that the original session held.
