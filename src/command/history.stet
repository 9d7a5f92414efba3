// A certificate's history, for an appeal. It comes from the journal, since the office only knows
// how things stand now.
import zone
import rules/certificate { Certificate }
import rules/changes { Change }
import rules/fields { CandidateId, CertificateId, RegisterId }
import rules/office { Office }
import storage/journal { Entry }
import ./reports

pub fn report(office: Office, entries: [Entry], id: CertificateId) -> Text {
  proved require office.changes == entries.map(entry => entry.change)

  certificate = office.certificate(id)
  var text =
    "Certificate {id} from {certificate.register} ({office.register(certificate.register).title})\n"
  text.add("Status: {reports.status(office, id)}\n\n{reports.standings(certificate.names)}\n")

  issued = entries.find_where(entry => entry.change is :issue(each) and each.id == id)
    else panic("the office was built from these entries")

  for entry in entries[issued..] {
    event = describe(office, certificate, entry.change) else continue
    text.add("{zone.format("%Y-%m-%d %H:%M:%S", entry.at)} UTC  {event}\n")
    if entry.change is :close(closed, _) and closed == id { break }
  }

  text
}

// Returns none if the change has no bearing on this certificate.
fn describe(office: Office, certificate: Certificate, change: Change) -> Text? {
  match change {
    :issue(issued) if issued.id == certificate.id => "Issued to {issued.manager}"
    :object(id, candidate, reason) if id == certificate.id =>
      "Objection to {candidate} filed: {reason}"
    :rule(id, candidate, ruling) if id == certificate.id =>
      "Objection to {candidate} {reports.decision(ruling)} by {ruling.official}: {ruling.reason}"
    :close(id, outcome) if id == certificate.id => "Closed: {reports.outcome_text(outcome)}"

    // These explain why someone on the certificate could or couldn't be selected.
    :strike(register, candidate, reason) if concerns(certificate, register, candidate) =>
      "Struck {candidate} from the register: {reason}"
    :add(register, eligible) if concerns(certificate, register, eligible.id) =>
      "Restored {eligible.id} to the register"
    :close(other, :selected(chosen)) => {
      register = office.closed[other].certificate.register
      gone = chosen.filter(candidate => concerns(certificate, register, candidate))
      if gone.is_empty() { none } else { "Certificate {other} selected {reports.id_list(gone)}" }
    }
    :create(_, _)
      | :add(_, _)
      | :strike(_, _, _)
      | :issue(_)
      | :object(_, _, _)
      | :rule(_, _, _)
      | :close(_, _) => none
  }
}

fn concerns(certificate: Certificate, register: RegisterId, candidate: CandidateId) -> Bool {
  register == certificate.register and certificate.names.any(name => name.id == candidate)
}
