// A certificate's history, for an appeal. It comes from the journal, since the office only knows
// how things stand now.
import zone
import rules/certificate { Certificate }
import rules/changes { Change }
import rules/fields { CandidateId, CertificateId, RegisterId }
import rules/office { Office }
import storage/journal { Entry }
import ./reports

pub fn report(office: Office, entries: [Entry], id: CertificateId) -> Text {
  proved require office.changes == entries.map(entry => entry.change)

  certificate = office.certificate(id)
  var text =
    "Certificate {id} from {certificate.register} ({office.register(certificate.register).title})\n"
  text.add("Status: {reports.status(office, id)}\n\n{reports.standings(certificate.names)}\n")

  issued = entries.find_where(entry => entry.change is :issue(each) and each.id == id)
    else panic("the office was built from these entries")

  named = Set.of(certificate.names.map(name => (certificate.register, name.id)))
  for entry in entries[issued..] {
    event = describe(office, certificate, named, entry.change) else continue
    text.add("{zone.format("%Y-%m-%d %H:%M:%S", entry.at)} UTC  {event}\n")
    if entry.change is :close(closed, _) and closed == id { break }
  }

  text
}

// Returns none if the change has no bearing on this certificate.
fn describe(
  office: Office,
  certificate: Certificate,
  named: Set<(RegisterId, CandidateId)>,
  change: Change,
) -> Text? {
  match change {
    :issue(issued) if issued.id == certificate.id => "Issued to {issued.manager}"
    :object(id, candidate, reason) if id == certificate.id =>
      "Objection to {candidate} filed: {reason}"
    :rule(id, candidate, ruling) if id == certificate.id =>
      "Objection to {candidate} {reports.decision(ruling)} by {ruling.official}: {ruling.reason}"
    :close(id, outcome) if id == certificate.id => "Closed: {reports.outcome_text(outcome)}"

    // These explain why someone on the certificate could or couldn't be selected.
    :strike(register, candidate, reason) if named.has((register, candidate)) =>
      "Struck {candidate} from the register: {reason}"
    :add(register, eligible) if named.has((register, eligible.id)) =>
      "Restored {eligible.id} to the register"
    :close(other, :selected(chosen)) => {
      register = office.closed[other].certificate.register
      gone = chosen.filter(candidate => named.has((register, candidate)))
      if gone.is_empty() { none } else { "Certificate {other} selected {reports.id_list(gone)}" }
    }
    :create(_, _)
      | :add(_, _)
      | :strike(_, _, _)
      | :issue(_)
      | :object(_, _, _)
      | :rule(_, _, _)
      | :close(_, _) => none
  }
}
