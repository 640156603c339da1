// The `reopen` command.
import server/scenarios { read_file, run_command, write_file }
import /src/orders
import ./support/examples { demo_keyed, demo_orders, demo_report, header }
import ./support/expectations { expect_done, expect_listing, expect_no_change }
import ./support/history { clerks_order, rice, unclosed_history, with_history }
import ./support/listing { rows_in }
import ./support/machine {
  by_hand, change_records, cut_after, key_command, keyed, put_in_depot, settle_command, with_depot,
}

with scenarios

test "a settlement that left out a stock order is put right" {
  with_depot(demo_orders, () => {
    cut_after(2)
    by_hand("ann 3 1001 R Y X 1 C100 PHONED Y 3 1003 A RICE 5 Y R Y X 9")
    unclosed = run_command(key_command)

    order = "F1 C100 K32XC2TLVQV6 1001"
    expect_done(settle_command("F1 --from 1003"), [
      "{order} BEANS 30 0 30 0 settled from 1003",
      "{order} RICE 5 5 0 0 settled from 1003",
    ])

    expect_done("reopen f1 --journal j", rows_in(unclosed.stdout)[..2])
    expect run_command("report --open --journal j") == unclosed
    expect_done(settle_command("F1 --from 1001,1003"), [
      "{order} BEANS 30 24 6 0 settled from 1001,1003",
      "{order} RICE 5 5 0 0 settled from 1001,1003",
    ])
  })
}

test "every run lists a reopened order as it was, and none keys it" {
  with_depot(demo_orders, () => {
    expect run_command(key_command).exit_code == 1
    change_records((edit depot) => depot.customers.push("C999"))
    write_file("orders.csv", header)
    (unclosed, is_closing_listed) = (run_command(key_command), each(false, true))

    for close_f2 in ["write-off F2 --journal j", settle_command("F2"), "write-off F2 --journal j"] {
      for command in [close_f2, "write-off F3 --journal j"] {
        expect run_command(command).exit_code == 0
      }

      if is_closing_listed { expect run_command(key_command).exit_code == 0 }
      expect_done("reopen F2 --journal j", rows_in(demo_report)[2..5])
      expect_done("reopen F3 --journal j", rows_in(demo_report)[5..])
      for _ in 0..2 { expect run_command(key_command) == unclosed }
      expect_listing("report --journal j", 1, demo_report)
      expect keyed() == demo_keyed
    }
  })
}

test "reopen changes nothing for an order that isn't closed" {
  with_depot(demo_orders, () => {
    cut_after(1)
    expect_no_change(
      "reopen F1 --journal j",
      "order F1 can't be reopened, since it's pending (may be partly keyed)",
    )

    expect run_command(key_command).exit_code == 1
    expect_no_change("reopen F1 --journal j", "order F1 can't be reopened, since it's finished")

    journaled = read_file("j/orders.journal")
    expect_done("reopen F2 --journal j", rows_in(demo_report)[2..5])
    expect_done("reopen F3 --journal j", rows_in(demo_report)[5..])
    expect read_file("j/orders.journal") == journaled
  })
}

test "settle reads a reopened order's numbers afresh" {
  with_history(unclosed_history, () => {
    expect run_command("hand-over F4 --journal j").exit_code == 0
    (command, order) = (settle_command("F4 --from 1006"), "F4 C100 KAFNXSE2HAGK 1003 RICE 2")
    expect_done(command, ["{order} 0 2 0 settled from 1006"])

    put_in_depot(1006, clerks_order("PO 6", :released, [rice(1, allocated: 1)]))
    expect_done("reopen F4 --journal j", ["{order} 0 0 2 clerk: handed over"])
    expect_done(command, ["{order} 1 1 0 settled from 1006"])
  })
}

test "a reopened order gives up what it was settled from, but not its own number or tag" {
  with_history(unclosed_history, () => {
    put_in_depot(1008, clerks_order(orders.tag_for("F1"), :released, []))
    for command in [
      "hand-over F4 --journal j",
      settle_command("F1 --from 1001,1006,1007,1008"),
      "reopen F1 --journal j",
    ] {
      expect run_command(command).exit_code == 0
    }

    expect_no_change(settle_command("F4 --from 1001"), "stock order 1001 belongs to order F1")
    expect_no_change(settle_command("F4 --from 1008"), "stock order 1008 has the tag of order F1")
    expect run_command(settle_command("F4 --from 1006,1007")).exit_code == 0
    expect_no_change(settle_command("F1 --from 1007"), "stock order 1007 belongs to order F4")
  })
}
