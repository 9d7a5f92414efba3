// A certificate's history, for an appeal. It comes from the journal, since the office only knows
// how things stand now.
import zone
import rules/certificate { Certificate }
import rules/fields { CandidateId, CertificateId, RegisterId, SavedText }
import rules/office { Office }
import rules/past
import rules/ranking { Eligible }
import storage/journal { Entry }
import ./declinations { Declination }
import ./reports
import ./strikes { Strike }

// `entries` end with the certificate's closing, if it has one.
type History {
  certificate: read Certificate,
  entries: [Entry],
  followed: Map<CandidateId, Role>,  // candidates of the certificate's register
}

// Why a history follows a candidate. One who was left off was struck or had declined.
type Role = named | left_off

// A strike or a declination that came before the issue. `position` is that of its entry.
type EarlierEvent { position: Size, candidate: CandidateId, text: Text }

pub fn report(office: Office, all_entries: [Entry], id: CertificateId) -> Text {
  proved require office.changes == all_entries.map(entry => entry.change)

  certificate = office.certificate(id)
  entries = until_closed(all_entries, id)
  var text = heading(office, certificate, entries)

  issued = position_of_issue(entries, id)
  earlier = earlier_events(office, certificate, entries, issued)
  history = History { certificate, entries, followed: whom_to_follow(certificate, earlier) }
  for event in take earlier { text.add(history.line(event.position, event.text)) }
  for position in issued..entries.size {
    if history.event(office, position) is some(event) { text.add(history.line(position, event)) }
  }

  text
}

// Nothing that's recorded after a closing may alter a history, not even a new title.
fn until_closed(entries: [Entry], id: CertificateId) -> [Entry] {
  closed =
    entries.find_where(entry => entry.change.closing() is some(each) and each.certificate == id)
  if closed is some(position) { entries[..position + 1] } else { entries }
}

fn heading(office: Office, certificate: Certificate, entries: [Entry]) -> Text {
  Certificate { id, register, names, .. } = certificate
  "Certificate {id} from {register} ({title_after(entries, register)})\n"
    + "Status: {reports.status(office, id)}\n\n{reports.standings(names)}\n"
}

fn position_of_issue(entries: [Entry], id: CertificateId) -> Size {
  entries.find_where(entry => entry.change.issued() is some(each) and each.id == id)
    else panic("the office was built from these entries")
}

// Returns them oldest first. `issued` is the position of the certificate's issue.
fn earlier_events(
  office: Office,
  certificate: Certificate,
  entries: [Entry],
  issued: Size,
) -> List<EarlierEvent> {
  before = entries[..issued]
  var events = strikes.before_issue(office, before, certificate).map(strike => strike_event(strike))
  if entries[issued].change is :reissue(cancelled, _, _) {
    for inherited in declinations.standing(before, cancelled) {
      events.push(inherited_event(inherited))
    }
  }

  events.sort_by_int(event => event.position)
  events
}

fn strike_event(strike: Strike) -> EarlierEvent {
  Strike { position, eligible, reason } = strike
  text = "Before the issue, struck {eligible.id} ({describe_eligible(eligible)}): {reason}"
  EarlierEvent { position, candidate: eligible.id, text }
}

fn inherited_event(inherited: Declination) -> EarlierEvent {
  Declination { position, certificate, candidate, reason } = inherited
  text = "Before the issue, {candidate} declined certificate {certificate}: {reason}"
  EarlierEvent { position, candidate, text }
}

fn whom_to_follow(certificate: Certificate, earlier: [EarlierEvent]) -> Map<CandidateId, Role> {
  var followed = Map.of(certificate.names, name => (name.id, Role.named))
  for event in earlier { _ = followed.get_or_insert(event.candidate, :left_off) }
  followed
}

fn History.line(self, position: Size, event: Str) -> Text {
  "{zone.format("%Y-%m-%d %H:%M:%S", @entries[position].at)} UTC  {event}\n"
}

// Describes the entry at `position`, or returns none if it has no bearing on the certificate.
fn History.event(self, office: Office, position: Size) -> Text? {
  Certificate { id, register, .. } = @certificate
  change = @entries[position].change
  if change.closing() is some(closing) and closing.certificate == id {
    return "Closed: {reports.outcome_text(closing.outcome)}"
  }

  match change {
    :issue(issued) if issued.id == id => "Issued to {issued.manager}"
    :reissue(cancelled, _, issued) if issued.id == id =>
      "Issued to {issued.manager}, in place of {cancelled}"
    :object(on, candidate, reason) if on == id => "Objection to {candidate} filed: {reason}"
    :rule(on, candidate, ruling) if on == id =>
      "Objection to {candidate} {reports.decision(ruling)} by {ruling.official}: {ruling.reason}"
    :decline(on, candidate, reason) if on == id => "Declination by {candidate}: {reason}"
    :reconsider(on, candidate, reason) if on == id =>
      "Declination by {candidate} withdrawn: {reason}"
    :retitle(retitled, title) if retitled == register =>
      "Register retitled from {title_after(@entries[..position], register)} to {title}"

    // These say what became of those on the certificate, and of those who were left off it.
    :strike(from, candidate, reason) if from == register and @followed.has(candidate) =>
      "Struck {candidate} from the register: {reason}"
    :add(to, eligible) if to == register and @followed.get(eligible.id) is some(role) =>
      describe_add(eligible, role)
    :close(other, :selected(chosen)) if office.closed[other].certificate.register == register => {
      gone = chosen.filter(candidate => @followed.has(candidate))
      if gone.is_empty() { none } else { "Certificate {other} selected {reports.id_list(gone)}" }
    }
    :create(_, _)
      | :add(_, _)
      | :strike(_, _, _)
      | :issue(_)
      | :object(_, _, _)
      | :rule(_, _, _)
      | :close(_, _)
      | :decline(_, _, _)
      | :reconsider(_, _, _)
      | :reissue(_, _, _)
      | :retitle(_, _) => none
  }
}

// While a certificate is open, the rules only let its own names come back unchanged. Anyone else
// may have come back with less.
fn describe_add(eligible: Eligible, role: Role) -> Text {
  match role {
    :named => "Restored {eligible.id} to the register"
    :left_off => "Added {eligible.id} to the register ({describe_eligible(eligible)})"
  }
}

fn describe_eligible(eligible: Eligible) -> Text {
  preference = eligible.preference?.name.upper_ascii() else "no preference"
  "{eligible.name}, {eligible.score}, {preference}, applied {eligible.applied}"
}

// This only searches back to the register's latest title, so a history stays fast if it lists many.
fn title_after(entries: [Entry], register: RegisterId) -> SavedText {
  spec changes = entries.map(entry => entry.change)
  claim past.title(changes, register) == result

  for position, entry in reverse entries {
    invariant past.title(changes, register) == past.title(changes[..position], register)

    if entry.change is :create(id, title) | :retitle(id, title) and id == register { return title }
  }

  panic("a register is created before it's used")
}
