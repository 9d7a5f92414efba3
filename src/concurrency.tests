// Several commands that want the journal at once, and who waits for whom.
import server/scenarios { HostProcess, check_concurrent, start_command }
import ./faults { state, with_two_certificates }
import ./sessions { run, with_clerks }

test "two commands at once act as if one ran after the other" with scenarios {
  (first, second) = each(
    ("data select c1 ann", "data select c2 ann"),
    ("data select c1 ann", "data cancel c1 --reason Duplicate"),
    ("data select c1 ann", "data decline c1 ann --reason Busy"),
    ("data reissue c1 c3", "data decline c1 ann --reason Busy"),
    ("data reissue c1 c3", "data reissue c1 c4"),
    ("data select c2 cal", "data approve c2 bob --by Hale --reason Confirmed"),
    ("data issue clerk c3 --to Gray", "data strike clerk ann --reason Moved"),
    ("data retitle clerk --title Assistant", "data retitle clerk --title Assistant"),
    ("data retitle clerk --title Assistant", "data retitle clerk --title Aide"),
    ("data select c1 ann", "data list clerk"),
    ("data list clerk", "data select c1 ann"),
    ("data init", "data select c1 ann"),
  )

  with_two_certificates(() => check_concurrent(first, second, reads: state))
}

// Syncs are slow, so that commands overlap. A report makes two, and a change about five.
fn with_slow_disk(scene: fn()) {
  with_clerks(() => {
    _ = run("issue clerk c1 --to Gray")
    scenarios.set_disk_fault(:slow(20ms))
    scene()
  })
}

// Starts a command, and gives it time to reach the journal before anything else happens.
fn start(command: Str) -> HostProcess {
  process = start_command("data {command}")
  scenarios.wait(10ms)
  process
}

// A journal from an earlier version has no queue until its first change.
test "a change doesn't wait for the reports that start after it" with scenarios {
  with_slow_disk(() => {
    if each(false, true) { scenarios.remove_file("data/journal.queue") }
    var reports = List.filled_by(4, _ => start("history c1"))
    change = start("retitle clerk --title Assistant")
    for _ in 0..30 { reports.push(start("history c1")) }
    expect change.exit_code() == 0

    for index, report in reports {
      expect report.wait_for_exit(10s) == 0
      expect report.stdout().contains(if index < 4 { "(Clerk II)" } else { "(Assistant)" })
    }
  })
}

test "a report makes no file, even if there's no queue" with scenarios {
  with_slow_disk(() => {
    if each(false, true) { scenarios.remove_file("data/journal.queue") }
    names = scenarios.main_host().edit_disk((edit disk) => disk.files.keys())
    _ = run("history c1")
    expect scenarios.main_host().edit_disk((edit disk) => disk.files.keys()) == names
  })
}

test "after ten seconds a command says why it's waiting, once, and goes on waiting" with scenarios {
  command = each("registers", "create typist --title Typist", "init")
  with_slow_disk(() => {
    holder = start("retitle clerk --title Assistant")
    holder.signal(:stop)

    // The holder is then like an earlier version, which only locks the folder.
    if each(false, true) { scenarios.remove_file("data/journal.queue") }
    waiter = start(command)
    expect waiter.wait_for_exit(9900ms) is none and waiter.stderr() == ""

    notice = "eligibles: another command is using the journal\n"
    expect waiter.wait_for_exit(200ms) is none and waiter.stderr() == notice
    expect waiter.wait_for_exit(15s) is none
    holder.signal(:cont)
    expect waiter.wait_for_exit(1s) == 0 and waiter.stderr() == notice
  })
}

// `longest` is how long it may take once it has its turn. A change may have a log to mend first.
// `lead` is how many ticks pass before it asks for its turn, since `init` begins with a sync.
table Kind | longest: Duration | lead: Int {
  report   | 60ms              | 0
  change   | 300ms             | 0
  init     | 300ms             | 3
}

type Ticks = Int where 0 <= it <= 5
data Arrival { kind: Kind, after: Ticks, killed_after: Ticks?, clock_goes_back: Bool }
data Visit { kind: Kind, process: HostProcess, start: Int, kill_at: Int?, end: Int? = none }

const tick = 10ms

// Runs the commands as they arrive, and notes the tick at which each starts and ends. The nth
// change creates the register rn.
fn visits_for(arrivals: [Arrival]) -> List<Visit> {
  var visits = List<Visit>(), now = 0, ready = 0
  while visits.size < arrivals.size or visits.any(visit => visit.end is none) {
    expect tick * now < 10s
    if arrivals.get(visits.size) is some(next) and now >= ready + next.after {
      if next.clock_goes_back { scenarios.move_clock(-1h) }
      process = start_command(match next.kind {
        :report => "data registers"
        :change => "data create r{visits.size} --title T"
        :init => "data init"
      })

      kill_at = next.killed_after.map(ticks => now + 1 + 3 * ticks)
      visits.push(Visit { kind: next.kind, process, start: now, kill_at })
      ready = now + next.kind.lead
    }

    scenarios.wait(tick)
    now += 1
    for edit visit in visits {
      if visit.end is not none { continue }
      if visit.kill_at == now { visit.process.signal(:kill) }
      if visit.kill_at == now or visit.process.exit_code() is not none { visit.end = now }
    }
  }

  visits
}

fn Visit.ended(self) -> Int { @end else panic("every command was waited for") }

test "however commands arrive or are killed, each waits for just the earlier ones in its way" (
  arrivals: [Arrival; 10],
) with scenarios {
  with_slow_disk(() => {
    visits = visits_for(arrivals)
    for index, visit in visits {
      in_its_way = visits[..index].filter(other => other.kind != :report or visit.kind != :report)
      turn = max(visit.start, in_its_way.map(other => other.ended()).max() else 0)
      expect tick * (visit.ended() - turn) <= visit.kind.longest
      if visit.kill_at == visit.end { continue }
      expect visit.process.exit_code() == 0 and visit.ended() > turn

      // A report shows no later change, and each earlier one unless that was killed.
      if visit.kind != :report { continue }
      for n, other in visits {
        if other.kind != :change or (n < index and other.kill_at == other.end) { continue }
        expect visit.process.stdout().contains("\nr{n} ") == (n < index)
      }
    }
  })
}
