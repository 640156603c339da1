// The `write-off` command.
import server/scenarios { CommandResult, run_command }
import /src/report
import ./support/examples { demo_keyed, demo_orders, f2_rows, header }
import ./support/expectations { expect_done, expect_no_change, once_closed }
import ./support/machine { change_records, cut_after, key_command, keyed, with_depot }

with scenarios

test "once the clerk's rows are written off, nothing is open, or keyed again" {
  with_depot(demo_orders, () => {
    expect run_command(key_command).exit_code == 1
    expect_done("write-off F2 --journal j", f2_rows("0 10 0 written off"))
    expect_done("write-off F3 --journal j", ["F3 C999 KPSLOWAWMS5I - RICE 8 0 8 0 written off"])
    expect run_command("report --open --journal j")
      == CommandResult { exit_code: 0, stdout: report.text([]) }
    expect run_command("report --journal j").exit_code == 0

    expect_no_change(
      "retry F3 --journal j",
      once_closed("F3", "reopen it, key it by hand and settle it"),
    )
    change_records((edit depot) => depot.customers.push("C999"))
    expect run_command(key_command).exit_code == 0 and keyed() == demo_keyed
  })
}

test "an order with no clerk rows can't be written off" {
  with_depot(header + "F1,C100,TEA,1\nF1,C100,RICE,1\nF1,C100,OIL,6\nF2,C100,BEANS,1\n", () => {
    cut_after(3)
    expect_no_change(
      "write-off F2 --journal j",
      "order F2 can't be written off, since it's finished",
    )
    expect_no_change(
      "write-off F1 --journal j",
      "order F1 can't be written off, since it's pending (may be partly keyed)",
    )

    expect run_command("hand-over F1 --journal j").exit_code == 0
    expect run_command("write-off F1 --journal j").stdout.count("0  written off") == 3
    expect_no_change(
      "hand-over F1 --journal j",
      "order F1 can't be handed over, since it's written off",
    )
  })
}
