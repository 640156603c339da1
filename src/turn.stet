// Runs take turns with the journal, and with the stock program. Both locks are the system's, so
// neither outlasts a run that was killed or lost power.
import codec
import exec
import file_details
import io
import sha256
import system

// Long enough for a killed run's stock program to be gone.
const max_wait = 5s

// The turn lasts until this is dropped, and any child that was given its locks has gone.
pub type Turn { pub readonly journal: io.File, pub readonly program: io.Lock }

pub data InUse { what: Text }

InUse is Shown {
  fn text(self) -> Text { "another run is using {@what}" }
}

// Returns the same text for every name that leads to the program's file. One that can't be found
// goes by the name that it was given, and is reported when it fails to start.
pub fn identify(program: Setting) -> Text {
  if exec.which(program) is some(file) { io.real_path(file) } else { "{program}" }
}

// Returns what to lock for this program. Every run has to agree on it, so it doesn't go by TMPDIR
// or HOME. It's a folder, since any user who can read one can lock it.
fn make_lock_folder(program_id: Str) -> Path {
  folder: Path = "/tmp/keyonce-{codec.hex(sha256.sha256(program_id))}/"
  file_details.make_folder(folder, 0o755, durable: false) catch io.Error { reason: :exists, .. } {
    return folder
  }

  file_details.chmod(folder, 0o755)  // The umask may have shut other users out.
  folder
}

// Returns the lock, and the time at which the run has to stop waiting for any other.
fn lock_journal(folder: Path) -> (io.File, MonotonicTime) {
  journal = io.open_to_write("{folder}/lock")
  deadline = Clock.monotonic() + max_wait
  journal.lock(max_wait) catch io.Error { reason: :busy, .. } { fail InUse { what: "the journal" } }
  (journal, deadline)
}

// This is for a command that doesn't start the stock program. Its turn lasts until the file is
// dropped.
pub fn wait_for_journal(folder: Path) -> io.File {
  claim if succeeds { io.File.lock(shared: false) returned _ }

  (journal, _) = lock_journal(folder)
  journal
}

// The journal's lock always comes first, so two runs can't each hold what the other is waiting for.
pub fn wait_for(journal_folder: Path, program_id: Str) -> Turn {
  claim if succeeds {
    io.File.lock(shared: false) returned _
      and last make_lock_folder(program_id) returned folder
      and io.lock(path: folder, shared: false) returned _
  }

  io.make_folders(journal_folder)
  (journal, deadline) = lock_journal(journal_folder)

  folder = make_lock_folder(program_id)
  time_left = max(deadline - Clock.monotonic(), 0s)
  lock = io.lock(folder, time_left) catch io.Error { reason: :busy, .. } {
    fail InUse { what: "the stock program" }
  }

  Turn { journal, program: lock }
}
