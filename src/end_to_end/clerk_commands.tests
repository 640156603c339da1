// What holds for all of the clerk's commands: under faults, and beside each other.
import tasks
import server/scenarios { CommandResult, power_loss, read_file, run_command }
import /src/orders
import ./support/examples { header }
import ./support/expectations { expect_no_change, journal_in_use, salt_warning }
import ./support/history { closed_history, closed_journal, unclosed_history, with_history }
import ./support/listing { rows_in }
import ./support/machine { clerk_commands, key_command, records, settle_command, with_depot }

with scenarios

fn expect_whole_and_repeatable(command: Str, warning: Str = "") {
  (stock, before) = (records(), run_command("report --journal j").stdout)
  first = simulate(() => run_command(command))
  power_loss()
  between = run_command("report --journal j").stdout
  second = run_command(command)
  power_loss()
  after = run_command("report --journal j").stdout

  expect second.exit_code == 0 and after != before and records() == stock
  expect rows_in(first.stdout + second.stdout).all(row => rows_in(after).has(row))
  expect between == after or (between == before and first.exit_code != 0 and first.stdout == "")
  expect (first.stderr + second.stderr).contains(warning)
}

test "a clerk's command needs a journal that has the order" {
  with_depot(header + "F2,C100,RICE,1\n", () => {
    command = each(clerk_commands)
    expect_no_change(command, `"j/orders.journal": no such file or folder`)
    expect read_file("j/lock") is none

    expect run_command(key_command).exit_code == 0
    expect_no_change(command, "order F1 isn't in the journal")
    expect_no_change(command.replace("F1", "F:1"), "an order's id must be {orders.code_rule}")
  })
}

test "whatever fails, a clerk's change is made whole or not at all, and can be repeated" {
  set_time_limit(120s)
  with_history(unclosed_history, () => {
    (command, warning) = each(
      ("hand-over F4 --journal j", ""),
      ("retry F3 --journal j", ""),
      ("write-off F1 --journal j", ""),
      (settle_command("F1 --from 1001,1007"), salt_warning),
    )

    expect_whole_and_repeatable(command, warning)
  })
}

test "whatever fails, an order is reopened wholly or not at all, and that can be repeated" {
  with_history(
    closed_history,
    () => expect_whole_and_repeatable("reopen {each("F1", "F2")} --journal j"),
  )
}

test "of two clerks who close one order, or settle from one stock order, only one succeeds" {
  with_history(unclosed_history, () => {
    expect run_command("hand-over F4 --journal j").exit_code == 0
    commands: List<Text> = [
      settle_command("F1 --from 1007"),
      each(settle_command("F4 --from 1007"), "write-off F1 --journal j"),
    ]

    results = simulate(only: [], () => tasks.map_index(2, at => run_command(commands[at])))
    expect results.map(result => result.exit_code).sorted() == [0, 2]
    closed = rows_in(run_command("report --journal j").stdout)
      .filter(row => row.contains("settled") or row.contains("written off"))
    expect closed == rows_in(results[0].stdout + results[1].stdout)
  })
}

test "a stock order that's given up as two clerks ask for it goes to one at most" {
  with_history(closed_history, () => {
    commands: List<Text> = [
      "reopen F1 --journal j",
      settle_command("F1 --from 1007"),
      settle_command("F4 --from 1007"),
    ]

    pauses = each([0s, 0s, 0s], [100ms, 0s, 0s], [0s, 100ms, 0s], [0s, 0s, 100ms])
    results = simulate(only: [], () => tasks.map_index(3, at => {
      _ = tasks.sleep(pauses[at])
      run_command(commands[at])
    }))

    // A slow settle can hold the journal for longer than reopen waits.
    if results[0] == CommandResult { exit_code: 2, stderr: journal_in_use } {
      expect results.all(result => result.exit_code == 2)
      expect read_file("j/orders.journal") == closed_journal
      return
    }

    expect results[0].exit_code == 0
    expect results[1..].map(result => result.exit_code).sorted() is [0, 2] | [2, 2]
    settled =
      rows_in(run_command("report --journal j").stdout).filter(row => row.contains("settled"))
    expect settled == rows_in(results[1].stdout + results[2].stdout)
  })
}
