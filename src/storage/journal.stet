// The journal holds every change that the office has made. It's never checkpointed, since an appeal
// may need any entry.
pub module

import bytes { Bytes }
import error
import io
import rules/changes { Change, Refusal }
import rules/office { Office, same_changes_give_the_same_office, session }
import server/wal
import ./count_file
import ./inventory { log_name }
import ./turns { Purpose, Turn }

pub data Entry { at: Moment, change: Change }

pub Entry is Bytes { is_saved = true }

// `damaged` leaves out the log's own message, whose advice is for programmers.
pub type JournalError =
  | missing
  | no_count
  | damaged
  | lost_files(List<Text>)
  | lost_entries(had: Int, left: Int)
  | unreadable(error.Error)
  | not_saved(error.Error)
  | maybe_saved(error.Error)

// Makes an empty journal in `folder`, or accepts the one that's there, even if it has no count. It
// doesn't begin with `enter`, since it's the one command that may find files missing.
pub fn init(folder: Path) {
  io.make_private_folders(folder)
  turns.make_queue(folder)
  _turn = turns.wait_for(folder, :change)

  // The count comes first, so that a crash doesn't leave a log without one. A count that's already
  // there is kept, since it shows that a log was lost.
  if inventory.has_no_files(folder) { count_file.save(folder, 0) }
  counted = load_count(folder)

  // This opens a journal that's already there too, since an interrupted run may not have synced it.
  session((edit office) => {
    // There may have been no log to read, so a failure is reported as one to save it.
    (log, entry_count) = open_log(edit office, folder) catch JournalError.unreadable(e) {
      fail JournalError.not_saved(e)
    }

    if counted is none {
      Log.line(
        "eligibles: warning: journal.count is missing, so check that the latest changes are there"
      )
    }

    update_count(folder, log, counted, entry_count)
  })
}

// Rebuilds the office, and gives it to `look` along with the entries that it was built from.
pub fn read<R: Owned, E>(folder: Path, look: fn(Office, [Entry]) -> R fails E) -> R {
  // It waits for its turn, or it could show a change that's still being saved, and may yet fail.
  claim before wal.read(_, _, _) { io.lock returned _ }

  claim if fails JournalError.missing { counted_nothing() }

  (_turn, counted) = enter(folder, :report)

  // A save that failed may have taken its entry back without a sync, and then a power failure could
  // restore it. A disk that can't sync can still be read, as a backup may have to be.
  io.sync_all(inventory.log_paths(folder)) catch e {
    Log.line("eligibles: warning: the journal couldn't be synced, so it may yet change: {e}")
  }

  session((edit office) => {
    entries = read_log(edit office, folder)
    check_none_lost(counted, entries.size)

    // If that entry's own sync failed, a later one doesn't save it. Only a writer can mend that.
    if counted < entries.size {
      Log.line(
        "eligibles: warning: the last change was interrupted. Run `init` to be sure that it lasts"
      )
    }

    look(office, entries)
  })
}

// Rebuilds the office, asks `propose` for a change, and saves that if the rules accept it. Other
// commands wait meanwhile, so the change is judged against every entry that comes before it.
pub fn commit<E>(folder: Path, propose: fn(Office) -> Change fails E) -> Change {
  // It has the journal to itself, so no report can show the change while it's being saved.
  claim before wal.open_blocking(_, _, _) { io.lock(shared: false) returned _ }

  // Only a change that the rules accepted is written, and none is confirmed until it's on disk.
  claim before append(_, change) {
    last Office.apply(_, applied) returned _ and applied == change
  }

  claim if succeeds {
    append(change: result) returned _ and wal.BlockingLog.append returned _
  }

  claim never uses wal.BlockingLog.append except [append]

  // Nor is one confirmed until the count has been saved after it.
  claim if succeeds {
    after append(_, _) returned _ { count_file.save returned _ }
  }

  // A change is only in doubt once the log has been given it.
  claim if fails JournalError.maybe_saved(_) { wal.BlockingLog.append called }

  // A journal that has had entries is never taken for a mistyped path.
  claim if fails JournalError.missing { counted_nothing() }

  // Only the rules refuse one, whether as it's drafted or as it's applied.
  claim if fails Refusal(_) {
    apply_and_save failed Refusal or Office.draft_issue failed _ or Office.draft_reissue failed _
  }

  (_turn, counted) = enter(folder, :change)
  session((edit office) => {
    var (log, entry_count) = open_log(edit office, folder)
    update_count(folder, log, counted, entry_count)
    change = propose(office)
    apply_and_save(edit office, edit log, change)
    count_file.save(folder, entry_count + 1) catch e { fail JournalError.maybe_saved(e.error()) }
    change
  })
}

// Waits for a turn at a journal that has all of its files, and returns that turn and the count.
// This has to come before the log is opened, which would make any file that's missing.
fn enter(folder: Path, purpose: Purpose) -> (Turn, Int) {
  claim never fails JournalError.maybe_saved(_)
  claim if fails JournalError.missing { counted_nothing() }

  // A mistyped path is refused at once, as there may be no folder to lock.
  if inventory.has_no_files(folder) { fail JournalError.missing }

  // An earlier version's journal has no queue. One that lacks another file has to be left as it is.
  if purpose == :change and inventory.has_all_files(folder) { turns.make_queue(folder) }
  turn = turns.wait_for(folder, purpose)

  // The files are looked at again, since an `init` may have been making them until now.
  counted = load_count(folder) else fail JournalError.no_count
  lost = inventory.missing_log_files(folder)
  if lost.is_empty() { return (turn, counted) }

  // An interrupted `init` may leave a count of zero without them, and can just be run again.
  fail if counted == 0 { JournalError.missing } else { JournalError.lost_files(lost) }
}

// A folder is only said to have no journal if its count was found to be zero, or not to be there.
spec fn counted_nothing() -> Bool {
  count_file.load returned some(0)
    or (count_file.load never called and count_file.exists returned false)
}

fn load_count(folder: Path) -> Int? {
  count_file.load(folder) catch e { fail JournalError.unreadable(e) }
}

// Replays the log into `office` without changing any file, and returns its entries.
fn read_log(edit office: Office, folder: Path) -> List<Entry> {
  claim if succeeds {
    office.changes == old office.changes + result.map(entry => entry.change)
  }

  claim if fails JournalError(problem) { problem is :damaged | :unreadable(_) }

  var entries = List<Entry>()
  wal.read(folder, log_name, record => {
    claim if result { took_in(record, old office.changes, office.changes) }

    entries.push(replay(edit office, record) else return false)
    true
  }) catch e {
    fail replay_error(e)
  }

  entries
}

// Replays the log into `office`, and opens it to write, which may mend an unfinished end. It
// returns just the number of entries, since a change has no use for the entries themselves.
fn open_log(edit office: Office, folder: Path) -> (wal.BlockingLog, Int) {
  claim if fails JournalError(problem) { problem is :damaged | :unreadable(_) }

  var entry_count = 0
  log = wal.open_blocking(folder, log_name, record => {
    claim if result { took_in(record, old office.changes, office.changes) }

    entry_count += 1
    replay(edit office, record) is not none
  }) catch e {
    fail replay_error(e)
  }

  (log, entry_count)
}

fn replay_error(problem: error.Error) -> JournalError {
  if problem.cause is :damaged { :damaged } else { :unreadable(problem) }
}

// Checks a log that was just opened, and counts any entry that an interrupted command left in it.
fn update_count(folder: Path, log: wal.BlockingLog, counted: Int?, entry_count: Int) {
  // `commit` needs this, since the log hasn't been given its change yet.
  claim never fails JournalError.maybe_saved(_)
  claim never fails JournalError.missing

  if counted is some(count) { check_none_lost(count, entry_count) }
  if counted == entry_count { return }

  // Until the log has been mended, a power failure could still take that entry.
  if not log.is_ok() {
    fail JournalError.not_saved(error.other("the disk has no room to mend the journal"))
  }

  count_file.save(folder, entry_count)
}

fn check_none_lost(counted: Int, entry_count: Int) {
  if entry_count < counted { fail JournalError.lost_entries(counted, entry_count) }
}

// Applying before saving is safe, because the office is thrown away if the save fails.
fn apply_and_save(edit office: Office, edit log: wal.BlockingLog, change: Change) {
  claim before append(_, saved) { saved == change }
  claim (fails Refusal) == not (old office).allows(change)
  claim never fails JournalError.missing

  office.apply(change)
  append(edit log, change)
}

// Returns whether a replay has gained just one change, which is the one that was saved in `record`.
spec fn took_in(record: [u8], before: [Change], after: [Change]) -> Bool {
  every entry: Entry {
    if bytes.spells(record, entry) { after == before + [entry.change] }
  }
}

// Returns none for a record that can't be read, or that the rules refuse. Either stops the replay.
fn replay(edit office: Office, record: [u8]) -> Entry? {
  claim every entry: Entry {
    if bytes.spells(record, entry) and (old office).allows(entry.change) { result == entry }
  }

  claim if result is some(entry) { office.changes == old office.changes + [entry.change] }
  claim if result is not none { took_in(record, old office.changes, office.changes) }
  claim if result is none { identical(office, old office) }

  entry = try bytes.try_decode<Entry>(record)
  office.apply(entry.change) catch _ { return none }
  entry
}

fn append(edit log: wal.BlockingLog, change: Change) {
  // It writes one record, which holds this change.
  claim before wal.BlockingLog.append(_, record) {
    wal.BlockingLog.append never called
      and any Clock.now() returned at { bytes.spells(record, Entry { at, change }) }
  }

  log.append(bytes.encode(Entry { at: Clock.now(), change })) catch e {
    fail if e.had_no_effect() { JournalError.not_saved(e) } else { JournalError.maybe_saved(e) }
  }
}

// One step of any session, beside a replay that has kept up so far. The replay accepts whatever the
// session saved, and so goes on holding the same changes, which give the same office.
pub fn replay_keeps_up(edit original: Office, edit replayed: Office, entry: Entry) -> Bool {
  proved require original.changes == replayed.changes
  claim result and original.changes == replayed.changes
  claim if (old original).allows(entry.change) {
    replayed.changes == old replayed.changes + [entry.change]
  }

  proof same_changes_give_the_same_office(original, replayed)
  original.apply(entry.change) catch _ { return true }
  replay(edit replayed, bytes.encode(entry)) == entry
}

// An entry reads back exactly as it was written.
claim every entry: Entry { bytes.try_decode<Entry>(bytes.encode(entry)) == entry }
