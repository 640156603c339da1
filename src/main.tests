// These tests run the real main on a simulated machine.
import server/scenarios { CommandResult, run_command, write_file }

test "a journal that's missing or damaged isn't reported as empty" with scenarios {
  scenarios.run(main, autostart: false, () => {
    expect run_command("report --journal j") == CommandResult {
      exit_code: 2,
      stderr: "keyonce: \"j/orders.journal\": no such file or folder\n",
    }

    write_file("j/orders.journal", "00000000 \{\"\n00000000 \{\"\n")
    expect run_command("report --journal j")
      == CommandResult { exit_code: 2, stderr: "keyonce: the journal is damaged at line 1\n" }
  })
}
