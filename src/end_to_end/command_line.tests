// No word of the command line is passed over, and the stock program gets just its own.
import io
import server/scenarios { read_file, run_command, write_file }
import /src/main as keyonce
import ./support/examples { header }
import ./support/expectations { expect_no_change }
import ./support/history { unclosed_history, unclosed_journal, with_history }
import ./support/machine { key_command, records, settle_command, with_depot }

with scenarios

fn spare_word(word: Str) -> Text {
  "\"{word}\" is a word too many. The stock program's arguments go after -- (see --help)"
}

// A command of each kind that would be carried out after `unclosed_history`, with all of its
// options. Each is in parts that can come in any order after the first.
const whole_commands: List<List<Text>> = [
  ["key", "orders.csv", "--journal j", "--operator robot", "--run stockroom", "--timeout 9s"],
  [
    "settle", "F1", "--from 1001", "--journal j", "--operator robot", "--run stockroom",
    "--timeout 9s",
  ],
  ["report", "--open", "--journal j"],
  ["hand-over", "F4", "--journal j"],
  ["retry", "F3", "--journal j"],
  ["write-off", "F2", "--journal j"],
  ["reopen", "F2", "--journal j"],
]

fn command_line(parts: [Text]) -> Text {
  "{parts.join(" ")}{if parts.has("--run stockroom") { " -- d" } else { "" }}"
}

// A stock program that only notes its arguments.
fn note_arguments() -> u8 {
  io.save("arguments", Env.args().map(word => "{word};").join("")) catch _ {}
  0
}

test "a second orders file isn't skipped" {
  with_depot(header + "A1,C100,RICE,1\n", () => {
    write_file("van2.csv", header + "B1,C100,RICE,2\n")
    expect_no_change(
      key_command.replace("orders.csv", "orders.csv van2.csv"),
      spare_word("van2.csv"),
    )
  })
}

test "none of the numbers that settle is given is skipped" {
  with_history(unclosed_history, () => {
    (words, message) = each(
      ("F1 --from 1001 1007", spare_word("1007")),
      ("F1 1001,1007", spare_word("1001,1007")),
      ("F1 --from 1001 --from 1007", "--from was given twice (see --help)"),
    )

    expect_no_change(settle_command(words), message)
  })
}

test "any command is refused if it has one more word or option, anywhere before --" {
  with_history(unclosed_history, () => {
    parts = each(whole_commands)
    before = (records(), read_file("j/orders.journal"))
    for extra in parts + parts.map(part => part.replace(" ", "=")) + ["1007", "-7", "-", "''"] {
      for at in 0..=parts.size {
        result = run_command(command_line(parts[..at] + [extra] + parts[at..]))
        expect result.exit_code == 2 and result.stdout == "" and result.stderr != ""
        expect (records(), read_file("j/orders.journal")) == before
      }
    }

    expect run_command(command_line(parts)).stdout.starts_with("ORDER ")
  })
}

test "the stock program gets just what follows --, whatever that looks like" {
  files: List<(Str, [u8])> = [("j/orders.journal", unclosed_journal), ("orders.csv", header)]
  scenarios.run(
    keyonce.main,
    autostart: false,
    files: files,
    other_programs: _ => note_arguments(),
    () => {
      command = each(key_command, settle_command("F1")).trim_suffix(" d")
      words = each("", "d", "orders.csv 1007", "--run a --run b", "-- -x --", "--help")
      expect run_command("{command} {words}").exit_code == 3
      expect read_file("arguments") == words.words().map(word => "{word};").join("")
    },
  )
}

test "an id or a file that begins with a dash follows --, ahead of the stock program's arguments" {
  with_depot(header, () => {
    write_file("-van.csv", header + "-F1,C100,TEA,1\n")
    options = "--journal j --operator robot --run stockroom --"
    expect run_command("key {options} -van.csv d").exit_code == 1
    expect run_command("settle {options} -F1 d").stdout.contains("settled from 1001")
    expect run_command("reopen --journal j -- -F1").stdout.contains("clerk: no such product")

    // Any other only does if there's nothing after it.
    expect run_command("key {options} orders.csv").exit_code == 1
    (command, first, second) = each(("key", "orders.csv", "van2.csv"), ("settle", "F1", "1003"))
    expect_no_change(
      "{command} {options} {first} {second}",
      "\"{first}\" has to come before -- (see --help)",
    )
  })
}

test "the help says where the stock program's arguments go" {
  with_depot(header, () => {
    help = run_command("{each("", "key", "settle")} --help").stdout
    expect help.contains("[ARGS AFTER -- ...]") and not help.contains("[ARGS...]")
  })
}
