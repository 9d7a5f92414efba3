# Reviews

## 2027-01-07, at d154df8

### What I tried
No wrong answer or lost change came of any of this, but for the bugs below.
- 85,000 random commands on two registers with many ties, against a model written from NOTES.md. Every exit code agreed, and so did the final register orders and 6,861 histories.
- A kill, an I/O error and a full disk at each file call of `reissue` and `retitle`. The change was always whole or absent, as the exit code said. I didn't try a real power loss.
- Logs that were cut short, zeroed in places, doubled or removed, wrong counts, and README.md's steps for recovery.
- A folder reached through a link, nested in another, named with odd bytes, or replaced while a command waited. Closed, full and slow output.
- Odd scores, dates, ids and Unicode text.
- 200,000 eligibles, 10,000 open certificates and 200,000 changes of title. Each command took under a second when run alone.

### Bugs, worst first
**1. A change doesn't get its turn while reports overlap, and can wait for minutes.** Take a register of 20,000 eligibles with certificates c0 to c4999. Print their histories, four at a time, and a second later make a change:

    seq -f 'c%g' 0 4999 | xargs -P4 -n1 eligibles data history > /dev/null &
    sleep 1; time eligibles data retitle clerk --title New

- Right answer: the change waits for the reports that are already running, which is under a second. README.md says that commands "take turns". Alone, it takes 0.03 s.
- What it did: reports that started later went first. It waited 13 s in one run, and 52 s in another, which was until the whole batch had ended. With the largest office above it waited 200 s, until I stopped the batch, and three loops of reports were enough to keep it out. With 2,000 eligibles it wasn't held up.
- After 10 s it prints "waiting for the lock on data/: end the run that has it. If that's this run, it has to unlock first. On WASI, …", which staff can't follow. The change is saved in the end.

**2. A blank-looking official, reason or title is accepted if it's U+2800, the blank Braille cell.** This is minor, but that character is often pasted to get past a required field. In bash, with an objection to bob waiting on c1:

    eligibles data approve c1 bob --by $'\u2800' --reason $'\u2800'

- Right answer: exit code 2, as for U+3164. NOTES.md says that invisible characters count as blank.
- What it did: exit code 0. A nonveteran could then be selected, and the history shows "Objection to bob approved by  :" with no visible official or reason. `--name` and `--title` accept it too.

**3. The help gives the wrong least value for `--names`.** This is trivial. `issue --help` and `reissue --help` say "(at least 0)". They should say 1, since `--names 0` exits with 2 and "has to be at least 1".

### For the owner to decide
These follow README.md or NOTES.md, or are left open by them, but could hurt someone. I ran each. Bob is a preference eligible with 95, and Cal a nonveteran with 90.
1. **Should a withdrawn declination protect a veteran again?** Bob declines c1, c1 is reissued as c2 without him, and `reconsider c2 bob` withdraws the declination. `select c2 cal` succeeds with no objection or warning, though Bob is on the register and available. The history shows it.
2. **Should a veteran who is restored, or added late, block a selection?** Strike Bob, issue c1, and add him again unchanged. `select c1 cal` succeeds with no warning, and the history shows the strike and the restoration. A higher veteran who is first added after the issue doesn't block either, and isn't in the history.
3. **May a manager approve an objection on their own certificate?** After `issue … --to G`, `approve … --by G` is accepted.
4. **Should accepting a journal with lost entries leave a record?** Select Bob from c1, and put back journal.0 and journal.1 from before that. The loss is reported. After removing journal.count and running `init`, as README.md allows, c1 is open and can be closed a second time. The only sign is `init`'s one warning.
5. **Is a backup enough as the only cure for damage?** One changed byte in an early entry stops every command, including `init` and every `history`.
6. **Which title should a closed certificate's history show?** It keeps the old one after `retitle`, though the ticket puts the new one in the first line of `history`. This is the open question in NOTES.md.
