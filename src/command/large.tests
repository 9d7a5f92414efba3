// Every command replays every change, so no change may cost more because the office is large. Each
// run takes about a second, and would exceed the time limit if its work grew with `size` squared.
import time
import rules/certificate { Certificate, Ruling }
import rules/changes { Change }
import rules/fields { CandidateId, CertificateId, Points, RegisterId, Score }
import rules/office { Office, session }
import rules/ranking { Eligible }
import storage/journal { Entry }
import ./history
import ./reports

const size = 100_000
const clerk = RegisterId("clerk")

// Every other person is a veteran, and the scores fall.
fn person(n: Size) -> Eligible {
  Eligible {
    id: CandidateId("e{n}"),
    name: "Pat Doe",
    score: Score.of(Points(2 * size - n)) else panic("it isn't negative"),
    applied: time.Date.of(2026, 11, 15) else panic("that's a date"),
    preference: if n % 2 == 0 { :tp } else { none },
  }
}

// Gives `look` the office that these changes build, and their entries, as `journal.read` would.
fn replay<E>(changes: [Change], look: fn(Office, [Entry]) fails E) {
  session((edit office) => {
    for change in changes { office.apply(change) }
    look(office, changes.map(change => Entry { at: Clock.now(), change }))
  })
}

// Everyone is on an open certificate, either all on one or two on each.
type Certified = together | in_pairs
type Work = add | restore | object | select | cancel | decline

fn changes_for(work: Work, certificate: Certificate) -> List<Change> {
  id = certificate.id
  names = certificate.names
  ruling = Ruling { is_approved: true, official: "Hale", reason: "Confirmed" }
  match work {
    :add =>
      names.map(name => Change.add(clerk, Eligible { ..name, id: CandidateId("new-{name.id}") }))
    :restore => names.map(name => Change.strike(clerk, name.id, "In error"))
      + names.map(name => Change.add(clerk, name))
    :object => {
      veterans = names.filter(name => name.has_preference())
      veterans.map(name => Change.object(id, name.id, "No license"))
        + veterans.map(name => Change.rule(id, name.id, ruling))
    }
    :select => [:close(id, :selected(names.first_items(names.size / 2).map(name => name.id)))]
    :cancel => [:close(id, :cancelled("Duplicate"))]
    :decline => names.map(name => Change.decline(id, name.id, "Busy"))
      + names.map(name => Change.reconsider(id, name.id, "Free"))
  }
}

test "a large office replays any kind of change, and prints a history, in time" {
  certified = each(Certified.all)
  work = each(Work.all)
  people = List.filled_by(size, n => person(n))
  width = if certified is :together { size } else { 2 }
  certificates = List.filled_by(size / width, n => Certificate {
    id: CertificateId("c{n}"),
    register: clerk,
    manager: "Gray",
    names: copy people[n * width..(n + 1) * width],
  })

  changes = [Change.create(clerk, "Clerk")]
    + people.map(name => Change.add(clerk, name))
    + certificates.map(certificate => Change.issue(certificate))
    + certificates.flat_map(certificate => changes_for(work, certificate))

  replay(changes, (office, entries) => {
    event_count = history.report(office, entries, certificates[0].id).count(" UTC  ")
    expect event_count == 1 + if work is :add { 0 } else { changes_for(work, certificates[0]).size }
  })
}

test "adding eligibles isn't slowed by the certificates that are open" {
  session((edit office) => {
    office.apply(:create(clerk, "Clerk"))
    for n in 0..4 { office.apply(:add(clerk, person(n))) }
    for n in 0..10_000 {
      office.apply(office.draft_issue(CertificateId("c{n}"), clerk, "Gray", 3))
    }

    for n in 0..200_000 {
      office.apply(:add(clerk, Eligible { ..person(4), id: CandidateId("new-{n}") }))
    }

    expect office.register(clerk).eligibles.size == 200_004
  })
}

// The strikes are each of a different candidate, or all of one whose score keeps changing.
test "a history is printed in time, however many strikes came before the issue" {
  is_one_candidate = each(false, true)
  is_undone = each(false, true)
  struck = List.filled_by(size, n => {
    Eligible { ..person(n), id: person(if is_one_candidate { 0 } else { n }).id }
  })

  last = person(size)
  certificate = Certificate {
    id: CertificateId("c"),
    register: clerk,
    manager: "Gray",
    names: [last],
  }

  round = struck.flat_map(name => [Change.add(clerk, name), Change.strike(clerk, name.id, "Moved")])

  // A second round undoes each strike of the first, and makes another.
  var changes = [Change.create(clerk, "Clerk"), Change.add(clerk, last)] + round
  if is_undone { changes += round }
  changes.push(:issue(certificate))
  changes += round

  replay(changes, (office, entries) => {
    printed = history.report(office, entries, certificate.id)
    expect printed.count("Before the issue") == size and printed.count("Added") == size
  })
}

// Each certificate names one person who declines it, and another who is on them all, and who is
// struck and put back each time.
test "a long chain of reissues is replayed in time, and so are its reports" {
  regular = person(size)
  chain = List.filled_by(size, n => Certificate {
    id: CertificateId("c{n}"),
    register: clerk,
    manager: "Gray",
    names: [person(n), regular],
    asked_for: 2,
  })

  var changes =
    [Change.create(clerk, "Clerk")] + List.filled_by(size + 1, n => Change.add(clerk, person(n)))
  changes.push(:issue(chain[0]))
  for n in 1..size {
    changes.push(:decline(chain[n - 1].id, person(n - 1).id, "Busy"))
    changes.push(:reissue(chain[n - 1].id, "reissued", chain[n]))
    changes.push(:strike(clerk, regular.id, "In error"))
    changes.push(:add(clerk, regular))
  }

  replay(changes, (office, entries) => {
    last = chain[size - 1]
    expect history.report(office, entries, last.id).count("declined certificate") == size - 1
    expect reports.certificates(office, entries, false).count("cancelled") == size - 1
    expect office.draft_reissue(last.id, CertificateId("next"), none).issued()?.names == last.names
  })
}

// Every certificate is open throughout, and another register's changes come in between.
test "many changes of title are replayed in time, and so is a history that lists them" {
  typist = RegisterId("typist")
  certificates = List.filled_by(size, n => Certificate {
    id: CertificateId("c{n}"),
    register: clerk,
    manager: "Gray",
    names: [person(n)],
  })

  var changes = [Change.create(clerk, "Clerk"), Change.create(typist, "Typist")]
    + List.filled_by(size, n => Change.add(clerk, person(n)))
    + certificates.map(certificate => Change.issue(certificate))
  for n in 0..size {
    changes.push(:retitle(clerk, "Clerk {n}"))
    changes.push(:retitle(typist, "Typist {n}"))
  }

  replay(changes, (office, entries) => {
    printed = history.report(office, entries, certificates[0].id)
    expect printed.count("Register retitled") == size
    expect printed.ends_with("from Clerk {size - 2} to Clerk {size - 1}\n")
  })
}
