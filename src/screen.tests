import exec { FakeExec, FakeStreams, Script, ScriptStep, Scripts }
import system { FakeDisk }
import ./scripted { await_enter, our_turn, program, show }

with Exec, Scripts = FakeExec.new(), Net = FakeStreams.new()
with Fs, Disk, FileInfo, FileControl = FakeDisk.new()

fn start(steps: [ScriptStep]) -> Screen {
  Exec.register("stock", Script { steps: copy steps })
  Screen.start(program(), our_turn())
}

test "a page reads the same wherever its output is split" {
  output = "2\n\u{1b}[7mONE\u{1b}[0m\nOOPS\rTWO \n\u{1b}[1mOPTION>\u{1b}[0m "
  at = each(0..output.size)
  var screen = start([
    show("\u{1b}[2J\u{1b}[HOPTION> "),
    await_enter(),
    show(output[..at]),
    :sleep(1s),
    show(output[at..]),
    :read_to_end,
  ])

  expect screen.first_page().prompt == "OPTION"
  expect screen.enter("2") == Page { lines: ["ONE", "TWO"], prompt: "OPTION" }
}

test "a line of data that ends like a prompt isn't taken for one" {
  row = each("REFERENCE  ACTION>", ">", "12>")
  var screen = start([show(row), :sleep(1s), show("\nOPTION> "), :read_to_end])
  expect screen.first_page() == Page { lines: [row], prompt: "OPTION" }
}

test "a list that's longer than the screen is read through each MORE" {
  part = "ROW\n".repeat(30)
  var screen = start([
    show("{part}MORE> "),
    await_enter(),
    show("\u{1b}[0m"),
    :sleep(1s),
    show("\n{part}OPTION> "),
    :read_to_end,
  ])

  expect screen.first_page() == Page { lines: List.filled(60, "ROW"), prompt: "OPTION" }
  expect Exec.stdin_of(0) == "\r"
}

test "a program that hangs is trouble" {
  var screen = start([show("PLEASE WAIT"), :sleep(1h)])
  expect screen.first_page() fails Trouble {
    why: `the stock program gave no prompt in 30s, and last showed "PLEASE WAIT"`,
  }
}

test "a program that ends is trouble" {
  var screen = start([show("HELLO\nDISK ERROR\n")])
  expect screen.first_page() fails Trouble {
    why: `the stock program ended, and last showed "DISK ERROR"`,
  }
}
