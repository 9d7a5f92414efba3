// What the command says when it fails.
import io
import system
import rules/changes { Refusal }
import storage/journal { JournalError }
import ./reports

pub table Exit   | code: u8 {
  refused        | 1
  journal_failed | 3    // The journal couldn't be used, and nothing was changed.
  uncertain      | 4    // The change may or may not have been saved.
  output_lost    | 5    // The command was carried out, and any change was saved.
  pipe_closed    | 141  // The same, but the reader stopped early, as `head` does.
}

pub fn report(exit: Exit, message: Str) -> u8 {
  io.report(exit.code, "eligibles: {system.unquoted_line(message)}")
}

pub fn report_journal_error(problem: JournalError) -> u8 {
  claim result == if problem is :maybe_saved(_) { 4 } else { 3 }

  match problem {
    :missing => report(:journal_failed, "that folder has no journal (`init` starts one)")
    :no_count => report(
      :journal_failed,
      "journal.count is missing, so entries may have been lost. Restore a backup, or run `init` to accept the journal as it is",
    )
    :damaged => report_damage("journal.0 or journal.1 can't be replayed")
    :lost_files(names) =>
      report_damage("{names.join(" and ")} {if names.size == 1 { "is" } else { "are" }} missing")
    :lost_entries(had, left) => report_damage("it had {had} entries, and only {left} are left")
    :unreadable(e) => report(:journal_failed, "the journal can't be read: {e.operator_message()}")
    :not_saved(e) => report(:journal_failed, "nothing was saved: {e.operator_message()}")
    :maybe_saved(e) =>
      report(:uncertain, "the change may have been saved, so check: {e.operator_message()}")
  }
}

fn report_damage(detail: Str) -> u8 {
  report(:journal_failed, "the journal is damaged: {detail}. Restore a backup, or see README.md")
}

pub fn report_lost_output(problem: io.Error) -> u8 {
  if problem.reason is :closed { return Exit.pipe_closed.code }
  report(:output_lost, "any change was saved, but the output was lost: {problem}")
}

pub fn explain(refusal: Refusal) -> Text {
  match refusal {
    :no_such_register(id) => "there's no register {id}"
    :register_exists(id) => "register {id} already exists"
    :same_title(id) => "register {id} already has that title"
    :already_on_register(id) => "{id} is already on the register"
    :not_on_register(id) => "{id} isn't on the register"
    :register_is_empty(id) => "register {id} has nobody to certify"
    :no_such_certificate(id) => "there's no certificate {id}"
    :certificate_exists(id) => "certificate {id} has already been issued"
    :certificate_is_closed(id) => "certificate {id} is closed"
    :certified_differently(id, certificate) =>
      "{id} is on certificate {certificate} with other details, so close that first"
    :not_on_certificate(id) => "{id} isn't on the certificate"
    :has_no_preference(id) => "{id} isn't a preference eligible, so no objection is needed"
    :objection_is_pending(id) => "an objection to {id} is already waiting for a ruling"
    :objection_is_approved(id) => "an objection to {id} has already been approved"
    :no_pending_objection(id) => "no objection to {id} is waiting for a ruling"
    :has_declined(id) => "{id} has declined the certificate"
    :no_declination(id) => "no declination by {id} stands on the certificate"
    :selected_twice(id) => "{id} is named twice"
    :passes_over(ids) => "that selects a nonveteran over a higher-standing preference eligible with no approved objection: {reports.id_list(ids)}"
  }
}
