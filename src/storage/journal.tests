import system { FakeDisk, FakeLog }
import time
import rules/certificate { Certificate, Objections, Outcome, Ruling }
import rules/fields { CandidateId, CertificateId, RegisterId }
import rules/ranking { Eligible }

with Fs, Disk, FileInfo, FileControl = FakeDisk.new(), Log = FakeLog.new()

const clerk = RegisterId("clerk")
const create_clerk = Change.create(clerk, "Clerk")

fn saved_changes() -> List<Change> {
  read("data", (_, entries) => entries.map(entry => entry.change))
}

fn write_unchecked(record: [u8]) {
  var log = wal.open_blocking("data", log_name, _ => true)
  log.append(record)
}

test "a change that was saved is replayed after a power loss" {
  init("data")
  _ = commit("data", _ => create_clerk)
  Disk.restart(each(0..10))
  init("data")
  expect saved_changes() == [create_clerk]
  expect read("data", (office, _) => office.registers.keys()) == [clerk]
}

test "invisible text, which an earlier version accepted, is still replayed" {
  change = Change.create(clerk, "\u{200b}")
  init("data")
  write_unchecked(bytes.encode(Entry { at: Clock.now(), change }))
  expect saved_changes() == [change]
}

test "a refused change isn't saved" {
  init("data")
  _ = commit("data", _ => create_clerk)
  expect commit("data", _ => :strike(clerk, CandidateId("ann"), "moved")) fails :not_on_register(_)
  expect saved_changes() == [create_clerk]
}

test "a folder with no journal isn't taken for an empty office" {
  io.make_folders("data")
  expect saved_changes() fails JournalError.missing
  expect commit("data", _ => create_clerk) fails JournalError.missing
  expect io.list_names("data").is_empty()
}

test "a record that can't be read, or that the rules refuse, stops the replay" {
  init("data")
  _ = commit("data", _ => create_clerk)
  repeated = bytes.encode(Entry { at: Clock.now(), change: create_clerk })
  write_unchecked(each(repeated, copy "junk".bytes))
  expect saved_changes() fails :damaged
  expect commit("data", _ => :create(RegisterId("typist"), "Typist")) fails :damaged
  expect init("data") fails :damaged
}

test "replay rebuilds the office that the original session held" {
  date = time.Date.of(2026, 11, 1) else panic("that's a date")
  ann = Eligible { id: CandidateId("ann"), name: "Ann", score: 90, applied: date, preference: none }
  bob = Eligible { ..ann, id: CandidateId("bob"), preference: :cps }
  cal = Eligible { ..ann, id: CandidateId("cal"), score: 90.01 }
  first = Certificate {
    id: CertificateId("first"),
    register: clerk,
    manager: "Gray",
    names: [cal, bob, ann],
  }

  second = Certificate { ..first, id: CertificateId("second") }
  changes: List<Change> = [
    create_clerk,
    :add(clerk, ann),
    :add(clerk, bob),
    :add(clerk, cal),
    :issue(first),
    :issue(second),
    :object(first.id, bob.id, "No license"),
    :object(second.id, bob.id, "No license"),
    :rule(first.id, bob.id, Ruling { is_approved: true, official: "Hale", reason: "Confirmed" }),
    :close(first.id, :selected([ann.id])),
    :strike(clerk, cal.id, "Moved"),
    :close(second.id, :returned("No funds")),
  ]

  init("data")
  session((edit original) => {
    for change in changes {
      original.apply(change)
      _ = commit("data", _ => change)
      read("data", (replayed, _) => {
        expect replayed.register(clerk).ranked() == original.register(clerk).ranked()
        expect open_states(replayed) == open_states(original)
        expect closed_states(replayed) == closed_states(original)
      })
    }
  })
}

fn open_states(office: Office) -> List<(Certificate, Objections)> {
  office.open.map((_, open) => (open.certificate, open.objections))
}

fn closed_states(office: Office) -> List<(Certificate, Objections, Outcome)> {
  office.closed.map((_, closed) => (closed.certificate, closed.objections, closed.outcome))
}

const entry_count = 20

fn numbered(n: Int) -> Change { :create(RegisterId("r{n}"), "Title {n} of a register") }

// Saves `entry_count` changes, and returns the name and the used bytes of the file that holds them.
// The log moves between its two files as it sees fit.
fn fill_journal() -> (Text, List<u8>) {
  init("data")
  for n in 0..entry_count { _ = commit("data", _ => numbered(n)) }
  name = if Fs.files["data/journal.0"].contains("Title") {
    "data/journal.0"
  } else {
    "data/journal.1"
  }

  var contents = copy Fs.files[name]
  while contents.last() == 0 { _ = contents.pop() }
  (name, contents)
}

fn position_of(contents: [u8], n: Int) -> Int {
  contents.find_bytes("Title {n} ") else panic("that entry was saved")
}

// Returns none if the journal is reported as damaged. A count that's damaged is `unreadable`.
fn changes_unless_damaged() -> List<Change>? {
  saved_changes() catch JournalError.damaged
      | JournalError.lost_entries(_, _)
      | JournalError.unreadable(_) {
    none
  }
}

test "damage is reported wherever an intact entry follows it" {
  (name, contents) = fill_journal()
  width = each(1, 512)
  for start in 0..position_of(contents, entry_count - 2) - width {
    var damaged = copy contents
    for at in start..start + width {
      damaged[at] = if width == 1 { damaged[at] ^ 1 } else { 0 }
    }

    Fs.files[name] = damaged
    expect changes_unless_damaged() is none
  }

  Fs.files[name] = contents
  expect saved_changes() == List.filled_by(entry_count, n => numbered(n))
}

// The journal has to be reported as damaged, to a report and to a change, or else have every entry.
fn expect_whole_or_reported() {
  found = changes_unless_damaged() else {
    expect commit("data", _ => create_clerk) fails :damaged | :lost_entries(_, _) | :unreadable(_)
    return
  }

  expect found == List.filled_by(entry_count, n => numbered(n))
}

fn put_back(files: Map<Text, List<u8>>) {
  for name, contents in files { Fs.files[name] = contents }
}

test "whichever file loses its end, no confirmed entry goes missing unreported" {
  (_, longest) = fill_journal()
  intact = copy Fs.files
  is_zeroed = each(false, true)
  are_others_empty = each(false, true)
  for name, contents in intact {
    for end in 0..min(contents.size, longest.size) {
      for other, saved in intact {
        Fs.files[other] = if are_others_empty { [] } else { saved }
      }

      var damaged = copy contents[..end]
      if is_zeroed { damaged.grow_to(contents.size, 0) }
      Fs.files[name] = damaged
      expect_whole_or_reported()
    }
  }

  put_back(intact)
  expect saved_changes().size == entry_count
}

test "a log that's put back as it once stood is reported" {
  init("data")
  var versions = List<Map<Text, List<u8>>>()
  for n in 0..entry_count {
    versions.push(copy Fs.files)
    _ = commit("data", _ => numbered(n))
  }

  for version in versions {
    for name in ["data/journal.0", "data/journal.1"] { Fs.files[name] = version[name] }
    expect_whole_or_reported()
  }
}

// Returns the disk as it is after a save that's killed at one of its changes, or has some of them
// fail. A sync that fails may or may not have saved its data.
fn disk_after_a_fault() -> FakeDisk {
  init("data")
  _ = commit("data", _ => numbered(0))
  at = each(0..16)
  if each(true, false) {
    Disk.snapshot_at = at
  } else {
    gaps: List<Int> = each([], [0], [1], [0, 0], [1, 0], List.filled(99, 0))
    Fs.failing_changes = [at] + gaps
    Fs.false_sync_failures = each(0, 1, 99)
  }

  _ = commit("data", _ => create_clerk) catch JournalError(_) { create_clerk }
  Fs.failing_changes = []
  Disk.at_snapshot()
}

fn was_warned() -> Bool { Log.lines.any(line => line.contains("warning")) }

test "whatever a fault left, a report warns or else a power loss doesn't change it" {
  with Fs, Disk, FileInfo, FileControl = disk_after_a_fault() {
    seen = saved_changes()
    is_doubtful = was_warned()
    Disk.restart(each(0..4))
    expect is_doubtful or saved_changes() == seen
  }
}

test "whatever a fault left, a power loss doesn't change what init or a refusal relied on" {
  with Fs, Disk, FileInfo, FileControl = disk_after_a_fault() {
    is_full = each(false, true)
    if is_full { Fs.free_bytes = 0 }
    if each(false, true) {
      init("data") catch _ {
        expect is_full
        return
      }
    } else {
      _ = commit("data", _ => numbered(0)) catch e {
        expect e is Refusal(_) or is_full
        if e is not Refusal(_) { return }
      }
    }

    seen = saved_changes()
    expect not was_warned()
    Disk.restart(each(0..4))
    expect saved_changes() == seen
  }
}
