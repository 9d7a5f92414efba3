// Runs one staff command against the journal.
pub module

import io
import rules/certificate { Ruling }
import rules/changes { Change, Refusal }
import rules/ranking { Eligible }
import storage/journal { JournalError }
import ./history
import ./options { Command, Rule }
import ./problems
import ./reports

// Returns the exit code.
pub fn run(folder: Path, command: Command) -> u8 {
  output = perform(folder, command) catch e {
    return match e {
      Refusal(refusal) => problems.report(:refused, problems.explain(refusal))
      JournalError(problem) => problems.report_journal_error(problem)
      io.Error(problem) => problems.report(:journal_failed, "{problem}")
    }
  }

  // The journal is unlocked by now, so a slow reader of the output holds nobody up.
  for line in output.lines() { Console.print(line) }
  0
}

fn perform(folder: Path, command: Command) -> Text {
  match command {
    :init => {
      journal.init(folder)
      "The journal is ready.\n"
    }
    :create(register, create) => save(folder, :create(register, create.title))
    :add(register, id, add) => {
      eligible = Eligible {
        id,
        name: add.name,
        score: add.score,
        applied: add.applied,
        preference: add.preference,
      }

      save(folder, :add(register, eligible))
    }
    :strike(register, candidate, why) => save(folder, :strike(register, candidate, why.reason))
    :issue(register, id, issue) => reports.confirmation(journal.commit(folder, office => {
      :issue(office.draft(id, register, issue.manager, issue.names))
    }))
    :object(id, candidate, why) => save(folder, :object(id, candidate, why.reason))
    :approve(id, candidate, rule) => save(folder, :rule(id, candidate, ruling(rule, true)))
    :deny(id, candidate, rule) => save(folder, :rule(id, candidate, ruling(rule, false)))
    :select(id, chosen) => save(folder, :close(id, :selected(chosen)))
    :return_unused(id, why) => save(folder, :close(id, :returned(why.reason)))
    :cancel(id, why) => save(folder, :close(id, :cancelled(why.reason)))
    :registers => journal.read(folder, (office, _) => reports.registers(office))
    :list(id) =>
      journal.read(folder, (office, _) => reports.standings(office.register(id).ranked()))
    :certificates(which) =>
      journal.read(folder, (office, entries) => reports.certificates(office, entries, which.open))
    :history(id) => journal.read(folder, (office, entries) => history.report(office, entries, id))
  }
}

fn ruling(rule: Rule, is_approved: Bool) -> Ruling {
  Ruling { is_approved, official: rule.official, reason: rule.reason }
}

fn save(folder: Path, change: Change) -> Text {
  reports.confirmation(journal.commit(folder, _ => change))
}
