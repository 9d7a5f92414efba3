// Commands use the journal in the order in which they ask for it, and reports share a turn.
//
// The lock on the folder is what keeps them apart, but it serves waiters in no order, and reports
// that overlap never release it. So a command first queues, in an empty file. It locks the byte
// whose position is the time, and then waits until it can lock all the bytes before that too. The
// system releases a killed command's locks, so nothing is ever left to clean up.
import io
import system { Disk }
import tasks

const queue_name = "journal.queue"

pub type Purpose = report | change

// The turn lasts until this is dropped.
pub type Turn { lock: io.Lock, queue: io.File? }

// Leaves one that's already there as it is. It holds no data, so it needn't survive a power loss.
pub fn make_queue(folder: Path) {
  _ = io.Folder.open_to_edit(folder).open_to_write(queue_name, mode: 0x180, durable: false)
}

// This changes no file. If there's no queue, it only waits for the folder's lock.
pub fn wait_for(folder: Path, purpose: Purpose) -> Turn {
  claim if succeeds { io.lock(shared: purpose == :report) returned _ }

  var wait = Wait { since: Clock.monotonic() }
  queue = open_queue(folder, purpose)
  if queue is some(file) { reach_front(file, purpose, edit wait) }

  // If `io.lock` did the waiting, it would soon print advice that's meant for programmers.
  is_shared = purpose == :report
  loop {
    lock = io.lock("{folder}/", 0s, shared: is_shared) catch io.Error { reason: :busy, .. } {
      wait.pause()
      continue
    }

    return Turn { lock, queue }
  }
}

// A report only opens it to read, since a backup may be on a disk that can't be written.
fn open_queue(folder: Path, purpose: Purpose) -> io.File? {
  path: Path = "{folder}/{queue_name}"
  match purpose {
    :report => io.open(path)
    :change => io.open_to_write(path, create: false)
  } catch io.Error { reason: :missing, .. } {
    none
  }
}

fn reach_front(queue: io.File, purpose: Purpose, edit wait: Wait) {
  loop {
    // This clock is the same for every process, and never goes back. So the place is free, unless
    // another command came at almost the same moment.
    place = Clock.monotonic_micros()
    if try_lock(queue, place, 1, purpose) {
      while not try_lock(queue, 0, place + 1, purpose) { wait.pause() }
      return
    }

    wait.pause()
  }
}

// Returns false if another command's lock is in the way.
fn try_lock(queue: io.File, at: Size, count: Size, purpose: Purpose) -> Bool {
  require count > 0

  match Disk.lock(queue.handle, at, count, if purpose == :report { :shared } else { :exclusive }) {
    :done => true
    :failed(:busy) => false
    :failed(reason) => fail queue.error(reason)
  }
}

type Wait { since: MonotonicTime, is_explained: Bool = false }

// The pauses grow, so that many waiting commands don't slow down the one whose turn it is.
fn Wait.pause(edit self) {
  waited = Clock.monotonic() - @since
  if waited >= 10s and not @is_explained {
    Log.line("eligibles: another command is using the journal")
    @is_explained = true
  }

  _ = tasks.sleep(min(1ms + waited / 200, 10ms))
}
