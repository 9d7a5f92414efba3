// Helpers for the tests that run the real command on a simulated machine.
import server/scenarios { CommandResult, run_command }
import ./main

// Runs `scene` on a machine that has no journal yet.
pub fn on_new_machine(scene: fn()) { scenarios.run(main.main, autostart: false, scene) }

// Runs `scene` on a journal whose one register ranks Ann, Bob (a veteran), Cal and Dee.
pub fn with_clerks(scene: fn()) {
  on_new_machine(() => {
    expect run_command("data init").exit_code == 0
    _ = run("create clerk --title 'Clerk II'")
    _ = run("add clerk dee --name 'Dee Day' --score 80.5 --applied 2026-11-01")
    _ = run("add clerk cal --name 'Cal Cho' --score 90 --applied 2026-11-02")
    _ = run("add clerk bob --name 'Bob Bay' --score 90 --applied 2026-11-03 --preference cp")
    _ = run("add clerk ann --name 'Ann Ash' --score 95 --applied 2026-11-04")
    scene()
  })
}

// Runs a command that has to succeed, and returns what it prints.
pub fn run(command: Str) -> Text {
  outcome = run_command("data {command}")
  expect outcome == CommandResult { stdout: outcome.stdout }
  outcome.stdout
}

// Runs the commands an hour apart.
pub fn run_all(commands: [Str]) {
  for command in commands {
    _ = run(command)
    scenarios.move_clock(1h)
  }
}

pub const bob_is_passed_over = "that selects a nonveteran over a higher-standing preference eligible with no approved objection: bob"

pub fn expect_refusal(command: Str, message: Str) {
  expect run_command("data {command}")
    == CommandResult { exit_code: 1, stderr: "eligibles: {message}\n" }
}

// Returns what a printed history says happened, without the times.
pub fn events_in(history: Str) -> List<Text> {
  history.lines().filter_map(line => line.cut_text(" UTC  ").1.map(event => Text(event)))
}

// Returns the ids in a printed ranking, with spaces between them.
pub fn ids_in(printed: Str) -> Text {
  printed.lines()
    .filter(line => line.starts_with("  "))
    .filter_map(row => row.words().get(1))
    .join(" ")
}
