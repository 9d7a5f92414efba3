// What the command prints. Each function returns whole lines.
import time
import unicode
import rules/certificate { Outcome, Ruling }
import rules/changes { Change }
import rules/fields { CandidateId, CertificateId }
import rules/office { Office }
import rules/ranking { Eligible }
import storage/journal { Entry }

pub fn confirmation(change: Change) -> Text {
  match change {
    :create(register, _) => "Created register {register}.\n"
    :retitle(register, title) => "Changed the title of register {register} to {title}.\n"
    :add(register, eligible) => "Added {eligible.id} to {register}.\n"
    :strike(register, candidate, _) => "Struck {candidate} from {register}.\n"
    :issue(_) | :close(_, _) | :reissue(_, _, _) => closing_text(change) + issue_text(change)
    :object(id, candidate, _) => "Filed an objection to {candidate} on certificate {id}.\n"
    :rule(id, candidate, ruling) =>
      "The objection to {candidate} on certificate {id} is {decision(ruling)}.\n"
    :decline(id, candidate, _) => "Recorded that {candidate} declined certificate {id}.\n"
    :reconsider(id, candidate, _) =>
      "Withdrew the declination by {candidate} on certificate {id}.\n"
  }
}

fn closing_text(change: Change) -> Text {
  closing = change.closing() else return ""
  "Closed certificate {closing.certificate}: {outcome_text(closing.outcome)}\n"
}

fn issue_text(change: Change) -> Text {
  certificate = change.issued() else return ""
  "Issued certificate {certificate.id} from {certificate.register} to {certificate.manager}.\n"
    + standings(certificate.names)
}

pub fn decision(ruling: Ruling) -> Str {
  if ruling.is_approved { "approved" } else { "denied" }
}

pub fn outcome_text(outcome: Outcome) -> Text {
  match outcome {
    :selected(chosen) => "selected {id_list(chosen)}"
    :returned(reason) => "returned unused ({reason})"
    :cancelled(reason) => "cancelled ({reason})"
  }
}

pub fn id_list(ids: [CandidateId]) -> Text { ids.map(id => "{id}").join(", ") }

pub fn registers(office: Office) -> Text {
  var rows: List<List<Text>> = [["Register", "Eligibles", "Title"]]
  for id, register in office.registers {
    rows.push(["{id}", "{register.eligibles.size}", register.title])
  }

  unicode.format_table(rows, [:left, :right])
}

pub fn certificates(office: Office, entries: [Entry], only_open: Bool) -> Text {
  var rows: List<List<Text>> = [["Certificate", "Register", "Issued", "Manager", "Status"]]
  for entry in entries {
    certificate = entry.change.issued() else continue
    if only_open and not office.open.has(certificate.id) { continue }
    rows.push([
      "{certificate.id}",
      "{certificate.register}",
      "{time.date(entry.at)}",
      certificate.manager,
      status(office, certificate.id),
    ])
  }

  unicode.format_table(rows, [])
}

// `id` has to be that of a certificate that was issued.
pub fn status(office: Office, id: CertificateId) -> Text {
  if office.closed.get(id) is some(closed) { return outcome_text(closed.outcome) }
  outstanding = office.open[id]
  waiting = outstanding.objections.filter((_, objection) => objection == :pending).keys()
  declined = outstanding.certificate.names.filter(name => outstanding.declined.has(name.id))

  var text = "open"
  if not waiting.is_empty() { text.add(", awaiting a ruling on {id_list(waiting)}") }
  if not declined.is_empty() {
    text.add("; declined by {id_list(declined.map(name => name.id))}")
  }

  text
}

// `names` are in rank order.
pub fn standings(names: [Eligible]) -> Text {
  var rows: List<List<Text>> = [["Rank", "Id", "Score", "Preference", "Applied", "Name"]]
  for index, eligible in names {
    preference = if eligible.preference is some(category) {
      category.name.upper_ascii()
    } else {
      "-"
    }

    rows.push([
      "{index + 1}",
      "{eligible.id}",
      "{eligible.score}",
      preference,
      "{eligible.applied}",
      eligible.name,
    ])
  }

  unicode.format_table(rows, [:right, :left, :right])
}
