// Who waits for whom, when several commands want the journal.
import server/scenarios { HostProcess, start_command }
import ./main
import ./sessions { run, set_up_clerks }

// Syncs are slow, so that commands overlap. A report makes two, and a change about five.
fn with_slow_disk(scene: fn()) {
  scenarios.run(main.main, autostart: false, () => {
    set_up_clerks()
    _ = run("issue clerk c1 --to Gray")
    scenarios.set_disk_fault(:slow(20ms))
    scene()
  })
}

// Starts a command, and gives it time to reach the journal before anything else happens.
fn start(command: Str) -> HostProcess {
  process = start_command("data {command}")
  scenarios.wait(10ms)
  process
}

test "a change doesn't wait for the reports that start after it" with scenarios {
  with_slow_disk(() => {
    var reports = List.filled_by(4, _ => start("history c1"))
    change = start("retitle clerk --title Assistant")
    for _ in 0..30 { reports.push(start("history c1")) }
    expect change.exit_code() == 0

    for index, report in reports {
      expect report.wait_for_exit(10s) == 0
      expect report.stdout().contains(if index < 4 { "(Clerk II)" } else { "(Assistant)" })
    }
  })
}

test "after ten seconds a command says why it's waiting, once, and goes on waiting" with scenarios {
  command = each("registers", "create typist --title Typist", "init")
  with_slow_disk(() => {
    holder = start("retitle clerk --title Assistant")
    holder.signal(:stop)
    waiter = start(command)
    expect waiter.wait_for_exit(9900ms) is none and waiter.stderr() == ""

    notice = "eligibles: another command is using the journal\n"
    expect waiter.wait_for_exit(200ms) is none and waiter.stderr() == notice
    expect waiter.wait_for_exit(15s) is none
    holder.signal(:cont)
    expect waiter.wait_for_exit(1s) == 0 and waiter.stderr() == notice
  })
}
