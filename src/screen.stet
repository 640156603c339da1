// Runs a program on a pseudo-terminal, types at it, and reads what it shows.
import exec
import net
import system
import tasks
import extra/tui
import ./turn { Turn }

const columns = 80
const rows = 24
const hang_up_grace = 2s

// The program didn't do what was expected. What was last typed may or may not have taken effect.
pub data Trouble { why: Text }

Trouble is Shown {
  fn text(self) -> Text { @why }
}

// `subject` says what the trouble got in the way of.
pub fn Trouble.warn(self, subject: Str) {
  Log.line("keyonce: {system.unquoted_line(subject)}: {system.unquoted_line(@why)}")
}

// The lines that were shown since the last answer, and the word that now asks for the next.
pub data Page { lines: List<Text>, prompt: Text }

pub data Program { command: Command, timeout: Duration }

// Dropping a Screen kills its program.
pub type Screen {
  child: exec.Child,
  connection: net.ConnId,
  terminal: tui.HeadlessTerminal,
  timeout: Duration,
}

// The program is killed if the driver is. The turn lasts until it and all that it started have
// gone, so keys that they hadn't read yet can't take effect after the next run's search.
pub fn Screen.start(program: Program, turn: Turn) -> Screen {
  :ok(journal_lock) = Exec.from_file(turn.journal.handle, 0)
    else fail Trouble { why: "the journal's lock can't be passed to the stock program" }
  :ok(program_lock) = Exec.from_file(turn.program.file, 0)
    else fail Trouble { why: "the stock program's lock can't be passed to it" }

  options = exec.Start {
    input: :terminal,
    output: :terminal,
    error: :terminal,
    rows,
    columns,
    settings: [exec.EnvVar { name: "TERM", value: "vt100" }],
    group: :tree(0s),
    extra_fds: [journal_lock.id(), program_lock.id()],
  }

  child = match exec.start(program.command, options) {
    :started(started) => started
    :not_runnable => fail Trouble { why: "the stock program isn't a program" }
    :failed(cause) => fail Trouble { why: "the stock program didn't start: {cause}" }
  }

  connection = Exec.stream(child, :input) else panic("its input is a terminal")
  terminal = tui.HeadlessTerminal.new(columns, rows, tui.PauseOptions {})
  Screen { child, connection, terminal, timeout: program.timeout }
}

fn Screen.cursor_line(self) -> Text {
  (_, row) = @terminal.pane.frame(0).cursor else return ""
  runs = @terminal.pane.row(@terminal.pane.lines_scrolled + row)
  runs.map(run => run.text).join("").trim()
}

// A prompt is a word in capitals and then ">", as in "OPTION>". No line of data starts that way.
fn prompt_in(line: Str) -> Str? {
  word = try line.strip_suffix(">")
  if not word.is_empty() and word.bytes.all(byte => byte is 'A'..='Z') { word } else { none }
}

fn Screen.trouble(self, what: Str) -> Trouble {
  (_, last_line) = "\n{@terminal.text()}".trim_end().cut_last('\n')
  Trouble { why: "the stock program {what}, and last showed \"{last_line else ""}\"" }
}

fn Screen.send(self, keys: Str) {
  if Net.write(@connection, keys) is not :sent { fail @trouble("stopped reading") }
}

fn Screen.receive(edit self) -> List<Text> {
  var bytes = List<u8>()
  match Net.read(@connection, edit bytes, 4096) {
    :ok(_) => {}
    :timed_out | :canceled => fail @trouble("gave no prompt in {@timeout}")
    :closed | :malformed => fail @trouble("ended")
  }

  replies = @terminal.push(bytes, Clock.monotonic())
  if not replies.is_empty() { @send(replies) }
  @terminal.take_lines().lines().map(line => copy line.trim())
}

// A prompt that was just answered stays at the cursor until Enter is echoed, so after an answer,
// only a prompt on a later line counts.
fn Screen.read_page(edit self, has_answered: Bool) -> Page {
  var lines = List<Text>(), awaits_echo = has_answered
  loop {
    for line in @receive() {
      if awaits_echo { awaits_echo = false } else { lines.push(line) }
    }

    if awaits_echo { continue }
    at_cursor = @cursor_line()
    prompt = prompt_in(at_cursor) else continue
    if prompt != "MORE" { return Page { lines, prompt } }
    @send("\r")
    awaits_echo = true
  }
}

// What's sent without being asked for: Enter at MORE, and the terminal's replies to queries.
spec fn is_automatic(keys: Str) -> Bool {
  (keys == "\r" and last prompt_in returned some("MORE"))
    or (last tui.HeadlessTerminal.push returned replies and keys == replies)
}

pub fn Screen.first_page(edit self) -> Page {
  claim before Screen.send(_, keys) { is_automatic(keys) }

  tasks.limit_waits(@timeout, () => @read_page(has_answered: false))
}

// Types the answer and Enter, and returns all that follows, however many screens it fills.
pub fn Screen.enter(edit self, answer: Str) -> Page {
  claim before Screen.send(_, keys) {
    if Screen.send never called { keys == "{answer}\r" } else { is_automatic(keys) }
  }

  tasks.limit_waits(@timeout, () => {
    @send("{answer}\r")
    @read_page(has_answered: true)
  })
}

// Types an answer that should end the program, and gives it time to.
pub fn Screen.enter_last(edit self, answer: Str) {
  claim before Screen.send(_, keys) {
    if Screen.send never called { keys == "{answer}\r" } else { is_automatic(keys) }
  }

  tasks.limit_waits(@timeout, () => {
    @send("{answer}\r") catch _ { return }
    loop {
      _ = @receive() catch _ { break }
    }

    _ = exec.wait_for_end(@child)
  })
}

pub fn Screen.hang_up(take self) { _ = exec.stop(@child, :hup, hang_up_grace) }
