# Register of Eligibles Journal

`eligibles` keeps an examining office's registers of eligibles, issues certificates of the top names, and records selections, declinations, pass-over objections and their rulings. Every change goes to a crash-safe journal, and each command rebuilds the registers from it.

## Running it
Build it with `stet build -o tmp/eligibles`, and put that on your PATH. The first argument is the folder that holds the journal.

    eligibles data init
    eligibles data create clerk --title 'Clerk II'
    eligibles data add clerk ann --name 'Ann Ash' --score 95 --applied 2026-11-04
    eligibles data add clerk bob --name 'Bob Bay' --score 90 --applied 2026-11-03 --preference cp
    eligibles data add clerk cal --name 'Cal Cho' --score 90 --applied 2026-11-02
    eligibles data issue clerk 2027-001 --to 'M. Gray'
    eligibles data select 2027-001 cal    # refused, because Bob stands above Cal
    eligibles data object 2027-001 bob --reason 'Lacks the required license'
    eligibles data approve 2027-001 bob --by 'R. Hale' --reason 'Confirmed with the board'
    eligibles data select 2027-001 cal
    eligibles data history 2027-001

| To | Use |
|-|-|
| Keep registers | `create`, `add`, `strike` |
| Change a register's title | `retitle` |
| Certify the top three names, or `--names N` | `issue` |
| Pass over a preference eligible | `object`, and then `approve` or `deny` |
| Record that one of the names doesn't want the job, or withdraw that | `decline`, `reconsider` |
| Cancel a certificate, and issue another without those who declined | `reissue` |
| Close a certificate | `select` with one or more candidates, `return` or `cancel` |
| Print | `registers`, `list`, `certificates`, `history` |
| See which certificates still have to be closed | `certificates --open` |

`eligibles data COMMAND --help` lists a command's options.

A name, title, manager, official or reason needs at least one visible letter or digit, in any script. It can't hold a tab, a line break, another control character or an invisible direction mark. Otherwise the command exits with 2. Text that's already in a journal still opens and prints.

To reach the next names when candidates turn a job down:

    eligibles data issue clerk 2027-002 --to 'L. Ito'
    eligibles data decline 2027-002 ann --reason 'Took another job'
    eligibles data reissue 2027-002 2027-003

Ann keeps her place on the register and on other certificates, but 2027-003 leaves her out, and so does any reissue of that until `reconsider` withdraws her declination. A reissue asks for as many names as before, unless it's given `--names N`. Objections and approvals don't carry over. A preference eligible who declined still blocks a nonveteran on the certificate that names them.

A history also lists each declination that the certificate inherited, and anyone who was struck, before the issue, from a place above its last name, unless they had been put back or selected by then. If the certificate has fewer names than were asked for, a strike from any place counts. Such a strike doesn't block a selection.

If one of a certificate's own names leaves the register and is added again, its history says "Restored", since they can only come back unchanged. For anyone else whom it follows, it says "Added" and gives the new details, changed or not.

To correct a register's title, or when the position is renamed:

    eligibles data retitle clerk --title 'Office Assistant II'

The new title appears in `registers`, and in the history of each open certificate, which also gets a line with the old title and the new. Nothing that's recorded after a closing alters a history, so a closed certificate keeps the title that the register had at the closing.

Journals from before `retitle` still open. **Once this version has saved a change of title, earlier versions report the journal as damaged.**

Journals from before `reissue` open too, but their certificates don't record how many names were asked for. So they never count as having too few, and a reissue asks for as many as they have. **Once this version has saved a certificate or a declination, versions from before `reissue` report the journal as damaged.**

| Exit code | Meaning | Was the change saved? |
|-|-|-|
| 0 | Success | Yes |
| 1 | The rules refused it | No |
| 2 | The command line is wrong | No |
| 3 | The journal couldn't be used | No |
| 4 | The disk failed during the save | Perhaps |
| 5 | The output couldn't be written | Yes |
| 141 | The output's reader stopped early, as `head` does | Yes |
| 101, 102 | A bug in the program, or no memory left. `--help` also gives 101 if it can't print | Perhaps |

After a "perhaps" or a crash, check whether the change is there. If the report warns that the last change was interrupted, run `init`, which makes sure that it lasts. `history` prints a certificate's names again. Staff choose each certificate's id, so repeating an `issue` or a `reissue` can't make a second one.

Commands may run at the same time, and take turns in the order in which they ask. Reports run side by side, and a change waits for those that came before it, but not for later ones. A command that has waited ten seconds says that another is using the journal, and goes on waiting. A killed command holds nobody up, though a suspended one does. They queue by means of journal.queue, an empty file that `init` or the next change makes if it's missing.

The journal's files belong to the account that ran `init`, and no other may read them. To back up, copy the whole folder while no command is running.

Damage stops every command with exit code 3. So does a journal that has lost confirmed entries, as a copy that was cut short may have: the file journal.count says how many there should be. Restore a backup if you can: put the damaged folder aside, copy the whole backup into its place, and make any later changes again. If you can't, and the message is about journal.count or the number of entries, remove journal.count, run `init` and make any lost changes again. If it says that journal.0 or journal.1 can't be replayed, no command can mend that, so keep the folder unchanged for an expert.

If journal.0, journal.1 or both are missing while journal.count counts any entries, every command but `init` exits with 3, names what's missing and changes no file. Don't start afresh. If the file was only moved, put it back. Otherwise restore a whole backup, as above. If there's none, copy the folder to a safe place and run `init`. That succeeds if the lost file held no entry that's needed, and otherwise reports damage, for which the advice above applies.

If journal.count is missing, every command but `init` exits with 3 and changes no file. Restore a backup, or run `init`, which warns, accepts the journal as it is and starts a new count. A journal from a version that kept no count needs that once. **After a restore, a missing count means that the copy may be incomplete,** and a certificate that was closed may be open again in it.

Each command replays the whole journal. With 200,000 eligibles and 10,000 certificates, one takes under a second and about 200 MB at most, even for a history that lists 200,000 strikes, or if the certificates are one chain of reissues, or after 200,000 changes of title. With a million of those, a history that lists them all takes under a second and about 400 MB. The history of a certificate that names everyone takes about 300 MB. With a chain of 190,000 reissues, a report takes just over a second and about 500 MB.

## What's proved
Ranking and selections:
- A higher score stands higher, and a preference eligible stands above a nonveteran with an equal score. Other ties go to the earlier application and then the id, so two candidates never tie.
- No nonveteran is selected over a higher-standing preference eligible on the same certificate, unless an objection to that eligible was approved. This doesn't protect anyone who isn't among the certificate's names.
- An approval only comes from the `approve` command, for that eligible on that certificate.
- Whoever is selected was on the certificate and still on its register, and leaves that register.
- Nobody is selected from a certificate while their declination stands on it. A declination stands until it's withdrawn, through any chain of reissues.

Certificates:
- A new certificate has the top names of its register at that moment, in order. It has as many as were asked for, or all who are left if there are fewer. An issue skips nobody, and a reissue skips just those whose declinations stood on the old certificate.
- A reissue is one change, which cancels the old certificate and opens the new one, from the same register and to the same manager. The new one inherits every declination that stood, and no objection or approval. A plain issue inherits nothing.
- An open certificate keeps its names, and stays open until staff close it. The rules always let it be returned or cancelled. Once it's closed, its names, rulings and outcome never change.

Changes:
- The rules accept every allowed change, including every fair selection, and no other. src/rules/requirements.stet spells out what's allowed.
- A change leaves the other eligibles, registers and certificates alone. A refused change alters none of them, and isn't written to the journal.
- A change of title gives the register that title, and is refused just when there's no such register or it already has that title. It moves nobody, keeps the registers in their order, and alters no certificate's names, status or allowed selections.

Histories, where only three searches of the journal are proved. That a history searches the right entries, and prints what's found, is only tested.
- The search for strikes finds just those that took someone on that register from a place above the certificate's last name, oldest first. Any place counts if the certificate records that more names were asked for than it has. It leaves a strike out just when the candidate was later selected from that register, or added again with the same score, category and date.
- The search for declinations finds just those that stand on a certificate, each with the entry that recorded it.
- The search for a register's title finds the latest one.

The journal, whose entries are stored by a library, server/wal, called "the log" here:
- A command saves at most one change, which is the one that it was asked for. A report saves none.
- A change is only confirmed after the log has accepted it. After exit code 1 the log wasn't given the change. After 3 it either wasn't given it, or said that it wasn't saved. Code 4 only comes once the log has been given it.
- Without a count of the entries, no command but `init` succeeds, opens the log to write or saves a new count. That the count is read from journal.count, and that it catches lost entries, is only tested.
- A report or a change only finds that a folder has no journal if the count that it looked for was zero or wasn't there. That a lost file is reported as damage is only tested.
- No command asks the log to erase entries. The log itself may remove a damaged or unfinished end when it's opened, even by a command that's then refused.
- Replay gives the same register order and certificate states that the original session held, provided that the log hands back what it was given, in order.

## Where the proofs stop
- **At the log.** They take its word for what was saved. They say nothing of crashes, damage, or commands that run at the same time. Nor do they rule out exit code 3 for a sound journal.
- **At journals that another program wrote.** Replay checks that a certificate's names were on the register, but not that they were its top. Nor does it check a reissue's register, its manager or whom it leaves out.
- **At the command line and the output.** They don't cover how a command is read, or anything that's printed, such as the list of open certificates.
- **At a bug that stops the program.** They don't rule out a panic, or running out of memory.

Ids, names, titles, reasons and scores are checked at run time, as they're read from the command line or the journal.

## What's only tested
- That a command line is read correctly, and that each report and message is right, including what a history shows, that it only calls someone restored if they came back as the certificate shows them, and that nothing recorded after a closing alters it. Generated sessions on two registers are compared with a plain model.
- That the log hands back what was saved, and that a change, such as a reissue or a change of title, is saved wholly or not at all through kills, power losses and disk failures.
- That a power loss doesn't undo what a report showed, unless the report gave a warning.
- That damage, lost files and lost entries are reported, with advice that staff can follow, that a lost file leaves the others as they were, and that an entry which the rules refuse stops every command.
- That a missing count gives exit code 3 and leaves every file as it was, and that `init` then keeps the entries.
- That a large office stays fast, whatever its changes, and so does a history that follows many strikes, many changes of title or a long chain of reissues.
- That a journal from before `reissue` opens, that its open certificates can be declined and reissued, and that its registers can be retitled.
- That commands can run at once, that each waits for just the earlier ones in its way, even if some are killed, and that no report shows a change that's still being saved.
- That the journal is private, and which code lost output gives.

## Layout
src/rules has the ranking and the certificates, and does no input or output. Its requirements.stet and past.stet are only for proofs. src/storage has the journal, and src/command the staff command. NOTES.md has the open questions and the smaller rules.
