# Register of Eligibles Journal

`eligibles` is a command for the examining office of a public employer. It keeps ranked lists of the candidates who passed an examination, sends the top names to hiring managers, and records who was hired. It refuses to record the hiring of a nonveteran over a higher-standing veteran on the same certificate, unless an official has approved that. Every change goes to a crash-safe journal, from which staff can print a history for an appeal.

If a message sent you here, go to [Backups and recovery](#backups-and-recovery).

## The terms
- An **eligible** is a candidate who passed an examination and can still be hired. A **preference eligible** is one who has veterans' preference, and anyone else is a **nonveteran**.
- A **register** is the list of the eligibles for one examination or position, ranked by score. A preference eligible stands above a nonveteran with an equal score. To **strike** someone is to take them off the register.
- A **certificate** is a list of a register's top names, which is issued to a hiring manager to choose from. It stays open until staff close it, by recording who was **selected**, returning it unused or cancelling it.
- To **pass over** a preference eligible is to select a nonveteran who stands below them on the certificate, without selecting them too. That takes an **objection** to that eligible, which an official has approved.
- A **declination** records that someone on a certificate doesn't want the job.

## An example
Build the program with `stet build -o tmp/eligibles`, and put the folder tmp on your PATH. Its first argument is the folder that holds the journal, which `init` makes. The lines that begin with `$` are what you type.

Start a register of three eligibles, and issue a certificate. Bob has veterans' preference, so he stands above Cal.

    $ eligibles data init
    The journal is ready.
    $ eligibles data create clerk --title 'Clerk II'
    Created register clerk.
    $ eligibles data add clerk ann --name 'Ann Ash' --score 95 --applied 2026-11-04
    Added ann to clerk.
    $ eligibles data add clerk bob --name 'Bob Bay' --score 90 --applied 2026-11-03 --preference cp
    Added bob to clerk.
    $ eligibles data add clerk cal --name 'Cal Cho' --score 90 --applied 2026-11-02
    Added cal to clerk.
    $ eligibles data issue clerk 2027-001 --to 'M. Gray'
    Issued certificate 2027-001 from clerk to M. Gray.
    Rank  Id   Score  Preference  Applied     Name
       1  ann  95.00  -           2026-11-04  Ann Ash
       2  bob  90.00  CP          2026-11-03  Bob Bay
       3  cal  90.00  -           2026-11-02  Cal Cho

The manager wants Cal. That would pass over Bob, so it's refused until an objection to him has been approved.

    $ eligibles data select 2027-001 cal
    eligibles: that selects a nonveteran over a higher-standing preference eligible with no approved objection: bob
    $ eligibles data object 2027-001 bob --reason 'Lacks the required license'
    Filed an objection to bob on certificate 2027-001.
    $ eligibles data approve 2027-001 bob --by 'R. Hale' --reason 'Confirmed with the board'
    The objection to bob on certificate 2027-001 is approved.
    $ eligibles data select 2027-001 cal
    Closed certificate 2027-001: selected cal

If Bob appeals, print the certificate's history. Yours will have other times.

    $ eligibles data history 2027-001
    Certificate 2027-001 from clerk (Clerk II)
    Status: selected cal

    Rank  Id   Score  Preference  Applied     Name
       1  ann  95.00  -           2026-11-04  Ann Ash
       2  bob  90.00  CP          2026-11-03  Bob Bay
       3  cal  90.00  -           2026-11-02  Cal Cho

    2027-01-07 14:02:10 UTC  Issued to M. Gray
    2027-01-07 14:03:25 UTC  Objection to bob filed: Lacks the required license
    2027-01-07 14:03:51 UTC  Objection to bob approved by R. Hale: Confirmed with the board
    2027-01-07 14:04:08 UTC  Closed: selected cal

## Everyday use
| To | Use |
|-|-|
| Keep registers | `create`, `add`, `strike` |
| Change a register's title | `retitle` |
| Certify the top three names, or `--names N` | `issue` |
| Pass over a preference eligible | `object`, and then `approve` or `deny` |
| Record that one of the names doesn't want the job, or withdraw that | `decline`, `reconsider` |
| Cancel a certificate, and issue another without those who declined | `reissue` |
| Close a certificate | `select` with one or more candidates, `return` or `cancel` |
| Print | `registers`, `list`, `certificates`, `history` |
| See which certificates still have to be closed | `certificates --open` |

`eligibles data COMMAND --help` lists a command's options. The four commands that print are called reports here. The date of issue in `certificates` is in UTC, as the times in a history are, so it may differ from your local date.

A name, title, manager, official or reason needs at least one visible letter or digit, in any script. It can't hold a tab, a line break, another control character or an invisible direction mark. Otherwise the command exits with 2.

### When a candidate declines
A reissue reaches the next names when candidates turn a job down. This goes on from the example above.

    $ eligibles data issue clerk 2027-002 --to 'L. Ito' --names 1
    Issued certificate 2027-002 from clerk to L. Ito.
    Rank  Id   Score  Preference  Applied     Name
       1  ann  95.00  -           2026-11-04  Ann Ash
    $ eligibles data decline 2027-002 ann --reason 'Took another job'
    Recorded that ann declined certificate 2027-002.
    $ eligibles data reissue 2027-002 2027-003
    Closed certificate 2027-002: cancelled (reissued as 2027-003)
    Issued certificate 2027-003 from clerk to L. Ito.
    Rank  Id   Score  Preference  Applied     Name
       1  bob  90.00  CP          2026-11-03  Bob Bay

Ann keeps her place on the register and on other certificates. But 2027-003 inherits her declination and leaves her out, and so does any reissue of that until `reconsider` withdraws the declination. A reissue asks for as many names as before, unless it's given `--names N`. Objections and approvals don't carry over. A preference eligible who declined still blocks a nonveteran on the certificate that names them.

### What a history shows
A history begins with the declinations that the certificate inherited, and with anyone who was struck before the issue from a place that the certificate would have reached. Such a strike doesn't block a selection. The history then runs from the issue to the closing, and nothing that's recorded later alters it. NOTES.md has the exact rules.

A history doesn't show that a score was raised before the issue. If someone was struck from below the certificate's last name and added again with a higher score, a certificate that has all the names it asked for shows only the new score.

If one of a certificate's own names leaves the register and is added again, its history says "Restored", since they can only come back unchanged. For anyone else whom it follows, it says "Added" and gives the new details, changed or not.

### Changing a title
Use `retitle` to correct a register's title, or when the position is renamed.

    $ eligibles data retitle clerk --title 'Office Assistant II'
    Changed the title of register clerk to Office Assistant II.

The new title appears in `registers`, and in the history of each open certificate, which also gets a line with the old title and the new. A closed certificate keeps the title that the register had at the closing.

### Several commands at once
Commands may run at the same time, and take turns in the order in which they ask. Reports run side by side, and a change waits for those that came before it, but not for later ones. A command that has waited ten seconds says that another is using the journal, and goes on waiting. A killed command holds nobody up, though a suspended one does. They queue by means of journal.queue, an empty file that `init` or the next change makes if it's missing.

### Exit codes
| Exit code | Meaning | Was the change saved? |
|-|-|-|
| 0 | Success | Yes |
| 1 | The rules refused it | No |
| 2 | The command line is wrong | No |
| 3 | The journal couldn't be used | No |
| 4 | The disk failed during the save | Perhaps |
| 5 | The output couldn't be written | Yes |
| 141 | The output's reader stopped early, as `head` does | Yes |
| 101, 102 | A bug in the program, or no memory left. `--help` also gives 101 if it can't print | Perhaps |

## Backups and recovery
The entries are in journal.0 and journal.1, and journal.count says how many there should be. These files belong to the account that ran `init`, and no other may read them.

**To back up,** copy the whole folder while no command is running. **To restore a backup,** put the damaged folder aside, copy the whole backup into its place, and make any later changes again.

### A change may or may not have been saved
After a crash, or an exit code for which the table says "perhaps", check with a report whether the change is there. If the report warns that the last change was interrupted, run `init`, which makes sure that it lasts. `history` prints a certificate's names again. Staff choose each certificate's id, so repeating an `issue` or a `reissue` can't make a second one.

### "journal.0 or journal.1 can't be replayed"
The journal is damaged, and every command exits with 3. Restore a backup if you can. No command can mend this, so otherwise keep the folder unchanged for an expert.

### "it had … entries, and only … are left", or "journal.count is damaged"
The journal has lost confirmed entries, as a copy that was cut short may have, or its count can't be read. Every command exits with 3. Restore a backup if you can. Otherwise remove journal.count, run `init` and make any lost changes again.

### "journal.0 is missing", or "journal.1 is missing"
One or both files are gone, though journal.count counts entries. Every command but `init` exits with 3, names what's missing and changes no file. Don't start afresh.
1. If the file was only moved, put it back.
2. Otherwise restore a backup.
3. If there's none, copy the folder to a safe place and run `init`. That succeeds if the lost file held no entry that's needed, and otherwise gives one of the messages above.

### "journal.count is missing"
Every command but `init` exits with 3 and changes no file. Restore a backup, or run `init`, which warns, accepts the journal as it is and starts a new count. **After a restore, a missing count means that the copy may be incomplete,** and a certificate that was closed may be open again in it.

## Journals from earlier versions
Journals from earlier versions still open, and their text still prints even if it would be refused today.
- A journal from a version that kept no count needs `init` once.
- Certificates from before `reissue` don't record how many names were asked for. So they never count as having too few, and a reissue asks for as many as they have.

**You may not be able to go back.** Once this version has saved a change of title, versions from before `retitle` report the journal as damaged. Once it has saved a certificate or a declination, so do versions from before `reissue`.

## Speed and memory
Each command replays the whole journal, so its time and memory grow with the number of entries and with the number of names on all certificates, open or closed. These figures are for reports on one machine, and aren't upper limits. When it was busy, they took up to twice as long.

| The journal | Time | Memory |
|-|-|-|
| 200,000 eligibles, and 10,000 certificates of three names | 0.2 s | 120 MB |
| 200,000 eligibles, and a history of 200,000 strikes and 200,000 adds | 0.8 s | 270 MB |
| 200,000 eligibles, and the history of a certificate that names them all | 0.4 s | 290 MB |
| 20,000 eligibles, and a million certified names | 0.5 s | 330 to 380 MB |
| 200,000 eligibles, and a history of a million changes of title | 0.8 s | 370 MB |
| 200,000 eligibles, and a chain of 190,000 reissues | about 1 s | 540 MB |

One kind of change is a limit on speed. Each time that someone is restored to a register, they're checked against every open certificate that names them, and every later command repeats that work. Restoring someone 1,000 times while 3,000 open certificates named them took a report from 0.03 to 0.2 seconds.

## What's proved
Stet's prover shows that these hold for every input, within the limits that the next section gives.

### Ranking and selections
- A higher score stands higher, and a preference eligible stands above a nonveteran with an equal score. Other ties go to the earlier application and then the id, so two candidates never tie.
- No nonveteran is selected over a higher-standing preference eligible on the same certificate, unless an objection to that eligible was approved. This doesn't protect anyone who isn't among the certificate's names.
- An approval only comes from the `approve` command, for that eligible on that certificate.
- Whoever is selected was on the certificate and still on its register, and leaves that register.
- Nobody is selected from a certificate while their declination stands on it. A declination stands until it's withdrawn, through any chain of reissues.

### Certificates
- A new certificate has the top names of its register at that moment, in order. It has as many as were asked for, or all who are left if there are fewer. An issue skips nobody, and a reissue skips just those whose declinations stood on the old certificate.
- A reissue is one change, which cancels the old certificate and opens the new one, from the same register and to the same manager. The new one inherits every declination that stood, and no objection or approval. A plain issue inherits nothing.
- An open certificate keeps its names, and stays open until staff close it. The rules always let it be returned or cancelled. Once it's closed, its names, rulings and outcome never change.

### Changes
- The rules accept every allowed change, including every fair selection, and no other. src/rules/requirements.stet spells out what's allowed.
- A change leaves the other eligibles, registers and certificates alone. A refused change alters none of them, and isn't written to the journal.
- A change of title gives the register that title, and is refused just when there's no such register or it already has that title. It moves nobody, keeps the registers in their order, and alters no certificate's names, status or allowed selections.

### Histories
Only three searches of the journal are proved. That a history searches the right entries, and prints what's found, is only tested.
- The search for strikes finds just those that took someone on that register from a place above the certificate's last name, oldest first. Any place counts if the certificate records that more names were asked for than it has. It leaves a strike out just when the candidate was later selected from that register, or added again with the same score, category and date.
- The search for declinations finds just those that stand on a certificate, each with the entry that recorded it.
- The search for a register's title finds the latest one.

### The journal
Its entries are stored by a library, server/wal, which is called "the log" here.
- A command saves at most one change, which is the one that it was asked for. A report saves none.
- A change is only confirmed after the log has accepted it. After exit code 1 the log wasn't given the change. After 3 it either wasn't given it, or said that it wasn't saved. Code 4 only comes once the log has been given it.
- Without a count of the entries, no command but `init` succeeds, opens the log to write or saves a new count. That the count is read from journal.count, and that it catches lost entries, is only tested.
- A report or a change only finds that a folder has no journal if the count that it looked for was zero or wasn't there. That a lost file is reported as damage is only tested.
- No command asks the log to erase entries. The log itself may remove a damaged or unfinished end when it's opened, even by a command that's then refused.
- Replay gives the same register order and certificate states that the original session held, provided that the log hands back what it was given, in order.

## Where the proofs stop
- They take the log's word for what was saved. They say nothing of crashes, damage, or commands that run at the same time. Nor do they rule out exit code 3 for a sound journal.
- They don't vouch for a journal that another program wrote. Replay checks that a certificate's names were on the register, but not that they were its top. Nor does it check a reissue's register, its manager or whom it leaves out.
- They don't cover how a command line is read, or anything that's printed, such as the list of open certificates.
- They don't rule out a panic, or running out of memory.

Ids, names, titles, reasons and scores are checked at run time, as they're read from the command line or the journal.

## What's only tested
Tests check these on examples and generated inputs, but no proof covers them.
- A command line is read correctly, and each report and message is right. That includes what a history shows, that it only calls someone restored if they came back as the certificate shows them, and that nothing recorded after a closing alters it. Generated sessions on two registers are compared with a plain model.
- The log hands back what was saved, and a change, such as a reissue or a change of title, is saved wholly or not at all through kills, power losses and disk failures.
- A power loss doesn't undo what a report showed, unless the report gave a warning.
- Damage, lost files and lost entries are reported, with advice that staff can follow. A lost file leaves the others as they were, and an entry that the rules refuse stops every command.
- A missing count gives exit code 3 and leaves every file as it was, and `init` then keeps the entries.
- An office of 100,000 eligibles replays each kind of change in time, and prints a history of many strikes, many changes of title or a long chain of reissues. Restoring someone whom many open certificates name isn't covered, and is the limit given above.
- A journal from before `reissue` opens, its open certificates can be declined and reissued, and its registers can be retitled.
- Commands can run at once, each waits for just the earlier ones in its way, even if some are killed, and no report shows a change that's still being saved.
- The journal is private, and lost output gives the exit codes in the table.

## For programmers
- src/rules has the ranking and the certificates, and does no input or output. Its requirements.stet and past.stet are only for proofs.
- src/storage has the journal, and src/command has the staff command.
- The .tests files at the top of src run the real command on a simulated machine, with a file for each subject. Their helpers are in sessions.tests and faults.tests, and model.tests has the plain model. The scripts in test/ run the built program.
- NOTES.md has the rules that must always hold, and the smaller ones that aren't given here or in SPEC.md.

Run `stet test` as you work. A change has to pass `stet prove --thorough`, and then `stet test --thorough --scripts`.
