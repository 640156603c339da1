// What the driver is expected to say and do, for the tests of more than one subject.
import server/scenarios { CommandResult, power_loss, read_file, run_command }
import ./listing { rows_in }
import ./machine { key_command, records }

pub const journal_in_use: Text = "keyonce: another run is using the journal\n"
pub const program_in_use: Text = "keyonce: another run is using the stock program\n"

pub const salt_warning: Text =
  "keyonce: order F1 didn't ask for SALT, so a released line for it isn't counted\n"

pub fn damage_warning(size: Int) -> Text {
  "keyonce: the journal's end is torn or damaged, so its last {size} bytes are dropped. A hand-over or another clerk's command may be lost, so repeat those before running the latest files again.\n"
}

pub fn reentry_warning(id: Str) -> Text {
  "keyonce: order {id} for C100 is being entered again, since an earlier run began it and its tag can't be found. Check that it isn't there under another reference.\n"
}

pub fn once_closed(id: Str, advice: Str = "key it by hand and settle it") -> Text {
  "order {id} can't be retried, since it was once settled or written off. If goods are still owed, {advice}"
}

pub fn expect_listing(command: Str, exit_code: Int, stdout: Str, stderr: Str = "") {
  expect run_command(command) == CommandResult { exit_code, stdout, stderr }
}

pub fn expect_no_change(command: Str, message: Str, exit_code: Int = 2) {
  before = (records(), read_file("j/orders.journal"))
  expect run_command(command) == CommandResult { exit_code, stderr: "keyonce: {message}\n" }
  expect (records(), read_file("j/orders.journal")) == before
}

// Expects a clerk's command to list these rows, and to leave the stock program's records alone.
// Repeating it after a power cut has to list them again, and change nothing.
pub fn expect_done(command: Str, rows: [Text]) {
  before = records()
  result = run_command(command)
  expect result.exit_code == 0 and result.stderr == "" and rows_in(result.stdout) == rows

  journaled = read_file("j/orders.journal")
  power_loss()
  expect read_file("j/orders.journal") == journaled
  expect run_command(command) == result
  expect read_file("j/orders.journal") == journaled and records() == before
}

// Runs the driver, and expects it to leave all of `one_order` without touching anything.
pub fn expect_left_alone(exit_code: Int, note: Str) {
  before = records()
  result = run_command(key_command)
  expect records() == before
  expect result.exit_code == exit_code and result.stdout.count(note) == 2
  expect result.stdout.ends_with("""
    BEANS         30         0        0          30
    RICE           5         0        0           5

    """)
}
