import system { FakeDisk }
import time
import rules/certificate { Certificate, Objections, Outcome, Ruling }
import rules/fields { CandidateId, CertificateId, RegisterId }
import rules/ranking { Eligible }

with Fs, Disk, FileInfo, FileControl = FakeDisk.new()

const clerk = RegisterId("clerk")
const create_clerk = Change.create(clerk, "Clerk")

fn saved_changes() -> List<Change> {
  read("data", (_, entries) => entries.map(entry => entry.change))
}

fn write_unchecked(record: [u8]) {
  var log = wal.open_blocking("data", log_name, _ => true)
  log.append(record)
}

test "a change that was saved is replayed after a power loss" {
  init("data")
  _ = commit("data", _ => create_clerk)
  Disk.restart(each(0..10))
  init("data")
  expect saved_changes() == [create_clerk]
  expect read("data", (office, _) => office.registers.keys()) == [clerk]
}

test "a refused change isn't saved" {
  init("data")
  _ = commit("data", _ => create_clerk)
  expect commit("data", _ => :strike(clerk, CandidateId("ann"), "moved")) fails :not_on_register(_)
  expect saved_changes() == [create_clerk]
}

test "a folder with no journal isn't taken for an empty office" {
  io.make_folders("data")
  expect saved_changes() fails JournalError.missing
  expect commit("data", _ => create_clerk) fails JournalError.missing
  expect io.list_names("data").is_empty()
}

test "a record that can't be read, or that the rules refuse, stops the replay" {
  init("data")
  _ = commit("data", _ => create_clerk)
  repeated = bytes.encode(Entry { at: Clock.now(), change: create_clerk })
  write_unchecked(each(repeated, copy "junk".bytes))
  expect saved_changes() fails :unreadable(_)
  expect commit("data", _ => :create(RegisterId("typist"), "Typist")) fails :unreadable(_)
}

test "replay rebuilds the office that the original session held" {
  date = time.Date.of(2026, 11, 1) else panic("that's a date")
  ann = Eligible { id: CandidateId("ann"), name: "Ann", score: 90, applied: date, preference: none }
  bob = Eligible { ..ann, id: CandidateId("bob"), preference: :cps }
  cal = Eligible { ..ann, id: CandidateId("cal"), score: 90.01 }
  first = Certificate {
    id: CertificateId("first"),
    register: clerk,
    manager: "Gray",
    names: [cal, bob, ann],
  }

  second = Certificate { ..first, id: CertificateId("second") }
  changes: List<Change> = [
    create_clerk,
    :add(clerk, ann),
    :add(clerk, bob),
    :add(clerk, cal),
    :issue(first),
    :issue(second),
    :object(first.id, bob.id, "No license"),
    :object(second.id, bob.id, "No license"),
    :rule(first.id, bob.id, Ruling { is_approved: true, official: "Hale", reason: "Confirmed" }),
    :close(first.id, :selected([ann.id])),
    :strike(clerk, cal.id, "Moved"),
    :close(second.id, :returned("No funds")),
  ]

  init("data")
  session((edit original) => {
    for change in changes {
      original.apply(change)
      _ = commit("data", _ => change)
      read("data", (replayed, _) => {
        expect replayed.register(clerk).ranked() == original.register(clerk).ranked()
        expect open_states(replayed) == open_states(original)
        expect closed_states(replayed) == closed_states(original)
      })
    }
  })
}

fn open_states(office: Office) -> List<(Certificate, Objections)> {
  office.open.map((_, open) => (open.certificate, open.objections))
}

fn closed_states(office: Office) -> List<(Certificate, Objections, Outcome)> {
  office.closed.map((_, closed) => (closed.certificate, closed.objections, closed.outcome))
}
