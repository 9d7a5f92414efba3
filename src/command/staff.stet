// Runs one staff command against the journal.
pub module

import io
import rules/certificate { Ruling }
import rules/changes { Change, Refusal }
import rules/office { Office }
import rules/ranking { Eligible }
import server/wal
import storage/count_file
import storage/journal { JournalError }
import ./history
import ./options { Command, RulingOptions, Titled, Why }
import ./problems
import ./reports

// Returns the exit code.
pub fn run(folder: Path, command: Command) -> u8 {
  // The code tells staff whether the change was saved, as README.md's table says.
  claim (result is 0 | 5 | 141) == (perform returned _)
  claim result is 0 | 1 | 3 | 4 | 5 | 141
  claim (result == 1) == (perform failed Refusal)
  claim if result == 1 { wal.BlockingLog.append never called }
  claim if result == 3 {
    wal.BlockingLog.append never returned _
      and every wal.BlockingLog.append failed problem { problem.had_no_effect() }
  }

  claim if result == 4 { wal.BlockingLog.append called }

  output = perform(folder, command) catch e {
    return match e {
      Refusal(refusal) => problems.report(:refused, problems.explain(refusal))
      JournalError(problem) => problems.report_journal_error(problem)
      io.Error(problem) => problems.report(:journal_failed, "{problem}")
    }
  }

  // The journal is unlocked by now, so a slow reader of the output holds nobody up.
  io.write_stdout(output) catch e { return problems.report_lost_output(e) }
  0
}

spec fn is_change(command: Command) -> Bool {
  command is not :init | :registers | :list(_) | :certificates(_) | :history(_)
}

// Returns whether this is the change that the command asks of this office.
spec fn asks_for(command: Command, office: Office, change: Change) -> Bool {
  match change {
    :create(register, title) => command == :create(register, Titled { title })
    :retitle(register, title) => command == :retitle(register, Titled { title })
    :add(register, eligible) => command is :add(to, id, given)
      and (to, id, given.name) == (register, eligible.id, eligible.name)
      and (given.score, given.applied, given.preference)
        == (eligible.score, eligible.applied, eligible.preference)
    :strike(register, candidate, reason) => command == :strike(register, candidate, Why { reason })
    :issue(issued) => command is :issue(register, id, given)
      and (register, id, given.manager) == (issued.register, issued.id, issued.manager)
      and issued.asked_for == given.names
      and office.registers.has(register)
      and issued.names.size == min(given.names, office.registers[register].eligibles.size)
    :object(id, candidate, reason) => command == :object(id, candidate, Why { reason })
    :rule(id, candidate, ruling) => {
      given = RulingOptions { official: ruling.official, reason: ruling.reason }
      command
        == if ruling.is_approved {
          :approve(id, candidate, given)
        } else {
          :deny(id, candidate, given)
        }
    }
    :close(id, :selected(chosen)) => command == :select(id, chosen)
    :close(id, :returned(reason)) => command == :return_unused(id, Why { reason })
    :close(id, :cancelled(reason)) => command == :cancel(id, Why { reason })
    :decline(id, candidate, reason) => command == :decline(id, candidate, Why { reason })
    :reconsider(id, candidate, reason) => command == :reconsider(id, candidate, Why { reason })
    :reissue(id, _, issued) => command is :reissue(cancelled, new_id, given)
      and (cancelled, new_id) == (id, issued.id)
      and office.issued(id) is some(was)
      and (was.register, was.manager) == (issued.register, issued.manager)
      and issued.asked_for == (given.names else was.asked_for else was.names.size)
  }
}

fn perform(folder: Path, command: Command) -> Text {
  // A command saves just what it was asked to, once. So only `approve` approves, and a report
  // saves nothing.
  claim before journal.apply_and_save(office, _, change) {
    asks_for(command, office, change) and journal.apply_and_save never called
  }

  claim if succeeds and is_change(command) { journal.commit returned _ }

  // Only `init` accepts a journal that has no count. No other command opens it to write, or starts
  // one.
  claim if succeeds and command is not :init { count_file.load returned some(_) }
  claim before wal.open_blocking(_, _, _) { command is :init or count_file.load returned some(_) }
  claim before count_file.save(_, _) { command is :init or count_file.load returned some(_) }

  // `run` needs this for its exit code 4.
  claim if fails JournalError.maybe_saved(_) { wal.BlockingLog.append called }

  // It refuses no change of its own accord. A draft only fails if there's no such register, or no
  // such open certificate to reissue.
  claim if fails Refusal and is_change(command) {
    journal.apply_and_save failed Refusal
      or Office.draft_issue failed _
      or Office.draft_reissue failed _
  }

  match command {
    :init => {
      journal.init(folder)
      "The journal is ready.\n"
    }
    :create(register, create) => save(folder, :create(register, create.title))
    :retitle(register, retitle) => save(folder, :retitle(register, retitle.title))
    :add(register, id, add) => {
      eligible = Eligible {
        id,
        name: add.name,
        score: add.score,
        applied: add.applied,
        preference: add.preference,
      }

      save(folder, :add(register, eligible))
    }
    :strike(register, candidate, why) => save(folder, :strike(register, candidate, why.reason))
    :issue(register, id, issue) => reports.confirmation(journal.commit(folder, office => {
      office.draft_issue(id, register, issue.manager, issue.names)
    }))
    :reissue(id, new_id, reissue) => reports.confirmation(journal.commit(folder, office => {
      office.draft_reissue(id, new_id, reissue.names)
    }))
    :object(id, candidate, why) => save(folder, :object(id, candidate, why.reason))
    :approve(id, candidate, given) => save(folder, :rule(id, candidate, ruling(given, true)))
    :deny(id, candidate, given) => save(folder, :rule(id, candidate, ruling(given, false)))
    :decline(id, candidate, why) => save(folder, :decline(id, candidate, why.reason))
    :reconsider(id, candidate, why) => save(folder, :reconsider(id, candidate, why.reason))
    :select(id, chosen) => save(folder, :close(id, :selected(chosen)))
    :return_unused(id, why) => save(folder, :close(id, :returned(why.reason)))
    :cancel(id, why) => save(folder, :close(id, :cancelled(why.reason)))
    :registers => journal.read(folder, (office, _) => reports.registers(office))
    :list(id) =>
      journal.read(folder, (office, _) => reports.standings(office.register(id).ranked()))
    :certificates(which) =>
      journal.read(folder, (office, entries) => reports.certificates(office, entries, which.open))
    :history(id) => journal.read(folder, (office, entries) => history.report(office, entries, id))
  }
}

fn ruling(given: RulingOptions, is_approved: Bool) -> Ruling {
  Ruling { is_approved, official: given.official, reason: given.reason }
}

fn save(folder: Path, change: Change) -> Text {
  reports.confirmation(journal.commit(folder, _ => change))
}
