import system { FakeDisk }
import rules/fields { CandidateId, RegisterId }

with Fs, Disk, FileInfo, FileControl = FakeDisk.new()

const clerk = RegisterId("clerk")
const create_clerk = Change.create(clerk, "Clerk")

fn saved_changes() -> List<Change> {
  read("data", (_, entries) => entries.map(entry => entry.change))
}

fn write_unchecked(record: [u8]) {
  var log = wal.open_blocking("data", log_name, _ => true)
  log.append(record)
}

test "a change that was saved is replayed after a power loss" {
  init("data")
  _ = commit("data", _ => create_clerk)
  Disk.restart(each(0..10))
  init("data")
  expect saved_changes() == [create_clerk]
  expect read("data", (office, _) => office.registers.keys()) == [clerk]
}

test "a refused change isn't saved" {
  init("data")
  _ = commit("data", _ => create_clerk)
  expect commit("data", _ => :strike(clerk, CandidateId("ann"), "moved")) fails :not_on_register(_)
  expect saved_changes() == [create_clerk]
}

test "a folder with no journal isn't taken for an empty office" {
  io.make_folders("data")
  expect saved_changes() fails JournalError.missing
  expect commit("data", _ => create_clerk) fails JournalError.missing
  expect io.list_names("data").is_empty()
}

test "a record that can't be read, or that the rules refuse, stops the replay" {
  init("data")
  _ = commit("data", _ => create_clerk)
  repeated = bytes.encode(Entry { at: Clock.now(), change: create_clerk })
  write_unchecked(each(repeated, copy "junk".bytes))
  expect saved_changes() fails :unreadable(_)
  expect commit("data", _ => :create(RegisterId("typist"), "Typist")) fails :unreadable(_)
}
