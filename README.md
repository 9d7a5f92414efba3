# Register of Eligibles Journal

`eligibles` keeps an examining office's registers of eligibles, issues certificates of the top names, and records selections, pass-over objections and their rulings. Every change goes to a crash-safe journal, and each command rebuilds the registers from it.

## Running it
Build it with `stet build -o tmp/eligibles`, and put that on your PATH. The first argument is the folder that holds the journal.

    eligibles data init
    eligibles data create clerk --title 'Clerk II'
    eligibles data add clerk ann --name 'Ann Ash' --score 95 --applied 2026-11-04
    eligibles data add clerk bob --name 'Bob Bay' --score 90 --applied 2026-11-03 --preference cp
    eligibles data add clerk cal --name 'Cal Cho' --score 90 --applied 2026-11-02
    eligibles data issue clerk 2027-001 --to 'M. Gray'
    eligibles data select 2027-001 cal    # refused, because Bob stands above Cal
    eligibles data object 2027-001 bob --reason 'Lacks the required license'
    eligibles data approve 2027-001 bob --by 'R. Hale' --reason 'Confirmed with the board'
    eligibles data select 2027-001 cal
    eligibles data history 2027-001

| To | Use |
|-|-|
| Keep registers | `create`, `add`, `strike` |
| Certify the top three names, or `--names N` | `issue` |
| Pass over a preference eligible | `object`, and then `approve` or `deny` |
| Close a certificate | `select` with one or more candidates, `return` or `cancel` |
| Print | `registers`, `list`, `certificates`, `history` |
| See which certificates still have to be closed | `certificates --open` |

`eligibles data COMMAND --help` lists a command's options.

| Exit code | Meaning | Was the change saved? |
|-|-|-|
| 0 | Success | Yes |
| 1 | The rules refused it | No |
| 2 | The command line is wrong | No |
| 3 | The journal couldn't be used | No |
| 4 | The disk failed during the save | Perhaps |
| 5 | The output couldn't be written | Yes |
| 141 | The output's reader stopped early, as `head` does | Yes |
| 101, 102 | A bug in the program, or no memory left. `--help` also gives 101 if it can't print | Perhaps |

After a "perhaps" or a crash, check whether the change is there. `history` prints a certificate's names again. Staff choose each certificate's id, so repeating an `issue` can't make a second one.

Commands may run at the same time, and take turns. The journal's files belong to the account that ran `init`, and no other may read them. To back up, copy the whole folder while no command is running.

Damage that has an intact entry after it stops every command with exit code 3. **Damage at the end of the journal can go unnoticed.** If a copy was cut short, or a disk zeroed the last sectors, that looks like a crash, and the journal may open as it stood earlier, with no warning and without several confirmed entries. Such a loss is only reported if it reaches back to where the log last rewrote its file, which it does at irregular times, so there's no fixed limit on the entries lost. Compare a backup with the original when you make it, and after a restore or a disk fault, check that the latest changes are there.

Each command replays the whole journal. With 200,000 eligibles and 10,000 certificates, one takes under a second and about 200 MB at most.

## What's proved
- No certificate is closed by selecting a nonveteran over a preference eligible on it who stands higher, or has an equal or higher score, unless an objection to that eligible was approved. An approval only comes from a ruling on that eligible for that certificate.
- A higher score stands higher, a preference eligible stands above a nonveteran with an equal score, and two candidates never tie.
- A drafted certificate has the register's top names in order, and skips nobody.
- An open certificate keeps its names, and stops being open only by being closed. It can always be returned or cancelled, and once it's closed it never changes.
- Whoever is selected was on the certificate and still on its register, and leaves that register.
- A refused change alters nothing and isn't written. A change is only confirmed after the log has accepted it, and an entry decodes to exactly what was encoded.

## What's only tested
- That fair changes are accepted, the tie-breaks, the rules for filing objections, and that each command asks for the right change and prints the right report. Generated sessions are compared with a plain model.
- That replay gives the same order and certificate states as the original session. Both use the same code, and replay checks every entry against the rules again.
- That a change is saved wholly or not at all through kills, power losses and disk failures, that damage is reported, and that commands can run at once.

## Layout
src/rules has the ranking and the certificates, and does no input or output. src/storage has the journal, and src/command the staff command. NOTES.md has the open questions and the smaller rules.
