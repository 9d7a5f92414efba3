# Reviews

## 2027-01-07, at d154df8

### What I tried
No wrong answer or lost change came of any of this, but for the bugs below.
- 85,000 random commands on two registers with many ties, against a model written from NOTES.md. Every exit code agreed, and so did the final register orders and 6,861 histories.
- A kill, an I/O error and a full disk at each file call of `reissue` and `retitle`. The change was always whole or absent, as the exit code said. I didn't try a real power loss.
- Logs that were cut short, zeroed in places, doubled or removed, wrong counts, and README.md's steps for recovery.
- A folder reached through a link, nested in another, named with odd bytes, or replaced while a command waited. Closed, full and slow output.
- Odd scores, dates, ids and Unicode text.
- 200,000 eligibles, 10,000 open certificates and 200,000 changes of title. Each command took under a second when run alone.

### Bugs, worst first
**1. A change doesn't get its turn while reports overlap, and can wait for minutes.** Take a register of 20,000 eligibles with certificates c0 to c4999. Print their histories, four at a time, and a second later make a change:

    seq -f 'c%g' 0 4999 | xargs -P4 -n1 eligibles data history > /dev/null &
    sleep 1; time eligibles data retitle clerk --title New

- Right answer: the change waits for the reports that are already running, which is under a second. README.md says that commands "take turns". Alone, it takes 0.03 s.
- What it did: reports that started later went first. It waited 13 s in one run, and 52 s in another, which was until the whole batch had ended. With the largest office above it waited 200 s, until I stopped the batch, and three loops of reports were enough to keep it out. With 2,000 eligibles it wasn't held up.
- After 10 s it prints "waiting for the lock on data/: end the run that has it. If that's this run, it has to unlock first. On WASI, …", which staff can't follow. The change is saved in the end.

**2. A blank-looking official, reason or title is accepted if it's U+2800, the blank Braille cell.** This is minor, but that character is often pasted to get past a required field. In bash, with an objection to bob waiting on c1:

    eligibles data approve c1 bob --by $'\u2800' --reason $'\u2800'

- Right answer: exit code 2, as for U+3164. NOTES.md says that invisible characters count as blank.
- What it did: exit code 0. A nonveteran could then be selected, and the history shows "Objection to bob approved by  :" with no visible official or reason. `--name` and `--title` accept it too.

**3. The help gives the wrong least value for `--names`.** This is trivial. `issue --help` and `reissue --help` say "(at least 0)". They should say 1, since `--names 0` exits with 2 and "has to be at least 1".

### For the owner to decide
These follow README.md or NOTES.md, or are left open by them, but could hurt someone. I ran each. Bob is a preference eligible with 95, and Cal a nonveteran with 90.
1. **Should a withdrawn declination protect a veteran again?** Bob declines c1, c1 is reissued as c2 without him, and `reconsider c2 bob` withdraws the declination. `select c2 cal` succeeds with no objection or warning, though Bob is on the register and available. The history shows it.
2. **Should a veteran who is restored, or added late, block a selection?** Strike Bob, issue c1, and add him again unchanged. `select c1 cal` succeeds with no warning, and the history shows the strike and the restoration. A higher veteran who is first added after the issue doesn't block either, and isn't in the history.
3. **May a manager approve an objection on their own certificate?** After `issue … --to G`, `approve … --by G` is accepted.
4. **Should accepting a journal with lost entries leave a record?** Select Bob from c1, and put back journal.0 and journal.1 from before that. The loss is reported. After removing journal.count and running `init`, as README.md allows, c1 is open and can be closed a second time. The only sign is `init`'s one warning.
5. **Is a backup enough as the only cure for damage?** One changed byte in an early entry stops every command, including `init` and every `history`.
6. **Which title should a closed certificate's history show?** It keeps the old one after `retitle`, though the ticket puts the new one in the first line of `history`. This is the open question in NOTES.md.

## 2027-01-07, second review, at 7a11da8
The code hasn't changed since the review above, so its bugs and questions are still open. I looked where it didn't.

### What I tried
No wrong ranking, wrong selection or lost change came of any of this.
- 40 random journals written by real builds of five earlier versions, and then opened and changed by this one. Every report stayed the same, except that older histories gained lines, as the later tickets ask. After a `retitle`, the earlier builds refused to read or change the journal, and left its files alone.
- 4,700 runs with a signal (KILL, TERM, INT or HUP) or a disk error at each file call of `init`, `select` and `history`, and of the `cancel` or `init` that recovers from a kill. The journal always agreed with the exit code. I didn't try a real power loss, a changing clock or a second account.
- 5,000 commands, six at a time, of which 1,500 were killed. Six `init`s racing on a new folder, 150 times.
- All 512 mixtures of the three files from eight backups. Each was refused, or had every entry that its count called for.
- Low limits on open files and file size, a closed standard error, and many spellings of the folder's path.
- Missing, repeated and misspelled options, values and ids that look like options, and text that isn't UTF-8.
- A million eligibles on one certificate, 600 names of 130 KB each on another, and a selection of 100,000. Each command took under 3 s. I wrote the largest journals with a throwaway program that uses this one's entries and log.

### Bugs, worst first
All three are minor, and none loses data or changes who may be selected.

**1. A large office can exceed what README.md promises for time and memory.**
- Input: 200,000 eligibles, and 10,000 certificates that were each issued with `--names 100` and returned. Run `registers` or `history c0`.
  - Right answer: README.md gives "about 200 MB at most" for that many eligibles and certificates, and doesn't say that they have to be short.
  - What it did: it took 434 MB and 448 MB. With three names each it took 110 MB and 122 MB.
- Input: 100 eligibles and 10,000 open certificates of the top three. Then strike the top candidate and add them again unchanged, 10,000 times. No real office is likely to do this.
  - Right answer: under a second. README.md says that a large office stays fast "whatever its changes", and this journal is only 3 MB.
  - What it did: every command took 7 to 9 s from then on. `registers` took 0.03 s before the strikes, and 0.8 s after 1,000 of them.

**2. A name with an invisible direction mark is refused, for a reason that isn't true.** U+200E and U+200F can come along with pasted text, above all in Hebrew or Arabic. In bash:

    eligibles data add clerk ann --name $'Ann Ash\u200e' --score 95 --applied 2026-11-04

- Right answer: accept it, as it does with U+200B, since NOTES.md only asks for one line that isn't blank. If such marks are meant to be refused, the message should say so.
- What it did: exit code 2, with "--name: has to be one line of text that isn't blank". Staff see one line that isn't blank, and can't see what to mend. `--title` does the same, also for a tab.

**3. A folder's path is refused if it ends in `/.`.** With a sound journal in data, run `eligibles data/. registers`.
- Right answer: the report, since `data/`, `data/./` and `.` from inside it all work.
- What it did: exit code 3, with `"(an invalid path, such as one with a name that's empty, . or .., or contains a slash)": the path or the operation is invalid`. So did `init` and `create`.

### For the owner to decide
These follow README.md or NOTES.md, or are left open by them, but could hurt someone. I ran each. Bob is a preference eligible with 95, and Cal a nonveteran with 90.
1. **Should a history show that a score was raised before the issue?** Fay, a nonveteran, has 70 and stands below the top three. Strike her, add her with 99, issue c1 and select her over Bob. The history has only the issue and the closing, so Bob's appeal sees no sign of it. Lowering Bob's score would have been listed.
2. **Should a declination get round a denied objection?** An objection to Bob on c1 is denied. `decline c1 bob`, `reissue c1 c2` and `select c2 cal` all succeed. A declination doesn't record who reported it, and c2's history shows it but not the denial.
3. **Should "Restored" be said of someone who came back with other details?** Strike Bob, issue c1, and add him with 60 and no preference. The history lists the strike at 95 and CP, and then "Restored bob to the register", with nothing of what he lost.
4. **Should another person under the same id count as the first?** Strike Bob Bay, and add Zed Zim as `bob` with the same score, category and date. The next certificate's history leaves out Bob's strike. Likewise, a new person who is given the id of someone who declined is left off each reissue, even with another name and score.
5. **Should a mistyped selection be correctable?** `select` asks for no confirmation, and nothing undoes it. The candidate can be added again, but that certificate says for good that they were selected, and no note can be put in its history.
6. **Should `certificates` give the local date?** Its "Issued" column is in UTC, and doesn't say so, as a history does. With `TZ=Pacific/Guam`, a certificate issued on 8 January was listed as 2027-01-07. That matters if a deadline runs from the issue.
7. **Should a missing log file be reported as damage at once?** Remove journal.0 from a journal that's in use. `registers` says "that folder has no journal (`init` starts one)", though journal.count is there. Only `init` then reports damage and advises a backup.
