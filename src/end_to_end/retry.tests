// The `retry` command.
import server/scenarios { run_command, write_file }
import /src/orders
import ./support/examples { demo_keyed, demo_orders, demo_report, header, one_order }
import ./support/expectations { expect_done, expect_listing, expect_no_change, once_closed }
import ./support/listing { rows_in }
import ./support/machine {
  by_hand, change_records, cut_after, key_command, keyed, settle_command, with_depot,
}

with scenarios

const f3_waiting: Text = "F3 C999 KPSLOWAWMS5I - RICE 8 0 0 8 pending: not keyed yet"

test "a new customer's order is retried until it goes in, once and with no warning" {
  with_depot(demo_orders, () => {
    expect run_command(key_command).exit_code == 1
    write_file("orders.csv", header)
    for _ in 0..each(0, 2) {
      expect_done("retry F3 --journal j", [f3_waiting])
      too_soon = run_command(key_command)
      expect too_soon.stderr == "" and rows_in(too_soon.stdout) == rows_in(demo_report)[2..]
    }

    change_records((edit depot) => depot.customers.push("C999"))
    expect_done("retry F3 --journal j", [f3_waiting])
    result = run_command(key_command)
    expect result.exit_code == 1 and result.stderr == ""
    expect rows_in(result.stdout)
      == rows_in(demo_report)[2..5] + ["F3 C999 KPSLOWAWMS5I 1003 RICE 8 8 0 0"]
    expect keyed() == demo_keyed + ["C999 released RICE:8/8"]
  })
}

test "a retried order isn't entered if a clerk has keyed it under its tag" {
  with_depot(demo_orders, () => {
    expect run_command(key_command).exit_code == 1
    change_records((edit depot) => depot.customers.push("C999"))
    by_hand("ann 1 C999 {orders.tag_for("F3")} Y 9")

    expect_done("retry F3 --journal j", [f3_waiting])
    expect run_command(key_command).stdout.count("wasn't keyed with this journal") == 1
    expect keyed() == demo_keyed + ["C999 open"]
  })
}

test "an order that may have gone in can't be retried" {
  with_depot(one_order, () => {
    (retry, refusal) = ("retry F1 --journal j", "order F1 can't be retried, since it's")
    cut_after(each(1, 2))
    expect_no_change(retry, "{refusal} pending (may be partly keyed)")

    (command, state) = each(
      (key_command, "finished"),
      ("hand-over F1 --journal j", "left for a clerk (handed over)"),
    )
    expect run_command(command).exit_code == 0
    expect_no_change(retry, "{refusal} {state}")
  })
}

test "an order that went out by hand and was settled isn't sent again once it's reopened" {
  with_depot(demo_orders, () => {
    expect run_command(key_command).exit_code == 1
    change_records((edit depot) => depot.customers.push("C999"))
    by_hand("ann 1 C999 PHONED Y 3 1003 A RICE 8 Y R Y X 9")
    for command in [settle_command("F3 --from 1003"), "reopen F3 --journal j"] {
      expect run_command(command).exit_code == 0
    }

    expect_no_change("retry F3 --journal j", once_closed("F3"))
    expect_listing(key_command, 1, demo_report)
    expect keyed() == demo_keyed + ["C999 released RICE:8/8"]
  })
}
