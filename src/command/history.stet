// A certificate's history, for an appeal. It comes from the journal, since the office only knows
// how things stand now.
import zone
import rules/certificate { Certificate }
import rules/changes { Change }
import rules/fields { CandidateId, CertificateId, Line, RegisterId }
import rules/office { Office }
import rules/past
import rules/ranking { Eligible }
import storage/journal { Entry }
import ./declinations { Declination }
import ./reports
import ./strikes { Strike }

// Why a history follows a candidate. One who was left off was struck or had declined.
type Role = named | left_off

pub fn report(office: Office, all_entries: [Entry], id: CertificateId) -> Text {
  proved require office.changes == all_entries.map(entry => entry.change)

  certificate = office.certificate(id)
  entries = until_closed(all_entries, id)
  title = title_after(entries, certificate.register)
  var text = "Certificate {id} from {certificate.register} ({title})\n"
  text.add("Status: {reports.status(office, id)}\n\n{reports.standings(certificate.names)}\n")

  issued = entries.find_where(entry => entry.change.issued() is some(each) and each.id == id)
    else panic("the office was built from these entries")

  var followed = Map.of(certificate.names, name => ((certificate.register, name.id), Role.named))
  var earlier = List<(Size, Text)>()  // each event, after the position of its entry
  for strike in strikes.before_issue(office, entries[..issued], certificate) {
    earlier.push((strike.position, describe_strike(strike)))
    _ = followed.get_or_insert((certificate.register, strike.eligible.id), :left_off)
  }

  if entries[issued].change is :reissue(cancelled, _, _) {
    for inherited in declinations.standing(entries[..issued], cancelled) {
      earlier.push((inherited.position, describe_inherited(inherited)))
      _ = followed.get_or_insert((certificate.register, inherited.candidate), :left_off)
    }
  }

  earlier.sort_by_int(((position, _)) => position)
  for (position, event) in take earlier { text.add(line(entries[position].at, event)) }

  for position in issued..entries.size {
    entry = entries[position]
    event = describe(office, certificate, followed, entries[..position], entry.change) else continue
    text.add(line(entry.at, event))
  }

  text
}

// Nothing that's recorded after a closing may alter a history, not even a new title.
fn until_closed(entries: [Entry], id: CertificateId) -> [Entry] {
  closing = entries.find_where(entry => {
    entry.change is :close(closed, _) | :reissue(closed, _, _) and closed == id
  })

  if closing is some(position) { entries[..position + 1] } else { entries }
}

// This only searches back to the register's latest title, so a history stays fast if it lists many.
fn title_after(entries: [Entry], register: RegisterId) -> Line {
  spec changes = entries.map(entry => entry.change)
  claim past.title(changes, register) == result

  for position, entry in reverse entries {
    invariant past.title(changes, register) == past.title(changes[..position], register)

    if entry.change is :create(id, title) | :retitle(id, title) and id == register { return title }
  }

  panic("a register is created before it's used")
}

fn line(at: Moment, event: Str) -> Text { "{zone.format("%Y-%m-%d %H:%M:%S", at)} UTC  {event}\n" }

fn details(eligible: Eligible) -> Text {
  preference = eligible.preference?.name.upper_ascii() else "no preference"
  "{eligible.name}, {eligible.score}, {preference}, applied {eligible.applied}"
}

fn describe_strike(strike: Strike) -> Text {
  "Before the issue, struck {strike.eligible.id} ({details(strike.eligible)}): {strike.reason}"
}

// While a certificate is open, the rules only let its own names come back unchanged. Anyone else
// may have come back with less.
fn describe_add(eligible: Eligible, role: Role) -> Text {
  match role {
    :named => "Restored {eligible.id} to the register"
    :left_off => "Added {eligible.id} to the register ({details(eligible)})"
  }
}

fn describe_inherited(inherited: Declination) -> Text {
  Declination { certificate, candidate, reason, .. } = inherited
  "Before the issue, {candidate} declined certificate {certificate}: {reason}"
}

// Returns none if the change has no bearing on this certificate. `before` are the earlier entries.
fn describe(
  office: Office,
  certificate: Certificate,
  followed: Map<(RegisterId, CandidateId), Role>,
  before: [Entry],
  change: Change,
) -> Text? {
  match change {
    :issue(issued) if issued.id == certificate.id => "Issued to {issued.manager}"
    :reissue(id, _, issued) if issued.id == certificate.id =>
      "Issued to {issued.manager}, in place of {id}"
    :object(id, candidate, reason) if id == certificate.id =>
      "Objection to {candidate} filed: {reason}"
    :rule(id, candidate, ruling) if id == certificate.id =>
      "Objection to {candidate} {reports.decision(ruling)} by {ruling.official}: {ruling.reason}"
    :decline(id, candidate, reason) if id == certificate.id =>
      "Declination by {candidate}: {reason}"
    :reconsider(id, candidate, reason) if id == certificate.id =>
      "Declination by {candidate} withdrawn: {reason}"
    :close(id, outcome) if id == certificate.id => "Closed: {reports.outcome_text(outcome)}"
    :reissue(id, reason, _) if id == certificate.id =>
      "Closed: {reports.outcome_text(:cancelled(reason))}"
    :retitle(register, title) if register == certificate.register =>
      "Register retitled from {title_after(before, register)} to {title}"

    // These say what became of those on the certificate, and of those who were struck or left out.
    :strike(register, candidate, reason) if followed.has((register, candidate)) =>
      "Struck {candidate} from the register: {reason}"
    :add(register, eligible) if followed.get((register, eligible.id)) is some(role) =>
      describe_add(eligible, role)
    :close(other, :selected(chosen)) => {
      register = office.closed[other].certificate.register
      gone = chosen.filter(candidate => followed.has((register, candidate)))
      if gone.is_empty() { none } else { "Certificate {other} selected {reports.id_list(gone)}" }
    }
    :create(_, _)
      | :add(_, _)
      | :strike(_, _, _)
      | :issue(_)
      | :object(_, _, _)
      | :rule(_, _, _)
      | :close(_, _)
      | :decline(_, _, _)
      | :reconsider(_, _, _)
      | :reissue(_, _, _)
      | :retitle(_, _) => none
  }
}
