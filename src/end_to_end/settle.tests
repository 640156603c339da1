// The `settle` command.
import server/scenarios { run_command, start_command, wait }
import /src/orders
import /src/stockroom/depot { Product }
import ./support/examples { demo_orders, f2_rows, header }
import ./support/expectations { expect_done, expect_no_change }
import ./support/machine {
  by_hand, change_records, cut_after, end_next_stock_program, hang_next_stock_program, key_command,
  settle_command, with_depot,
}

with scenarios

test "an order that a clerk finished is settled from its own number" {
  with_depot(demo_orders, () => {
    cut_after(2)
    by_hand("ann 3 1001 A RICE 5 Y R Y X 9")
    expect run_command(key_command).stdout.count("clerk: someone else has edited the order") == 2
    expect_done(settle_command("F1"), [
      "F1 C100 K32XC2TLVQV6 1001 BEANS 30 24 6 0 settled from 1001",
      "F1 C100 K32XC2TLVQV6 1001 RICE 5 5 0 0 settled from 1001",
    ])

    state = "since it's settled from 1001"
    expect_no_change("write-off F1 --journal j", "order F1 can't be written off, {state}")
    expect_no_change(settle_command("F1 --from 1001,1007"), "order F1 can't be settled, {state}")

    // The same numbers aren't read again.
    end_next_stock_program()
    expect run_command(settle_command("F1 --from 1001")).exit_code == 0
  })
}

test "settling a finished order closes only its unknown products" {
  with_depot(demo_orders, () => {
    expect run_command(key_command).exit_code == 1
    change_records((edit depot) => depot.products["TEA"] = Product {
      pack_size: 4,
      packs_in_stock: 3,
    })

    by_hand("ann 1 C200 PHONED Y 3 1003 A TEA 5 Y A BEANS 1 Y R Y X 9")
    from = each("1003", "1002,1003")
    expect_done(
      settle_command("F2 --from {from}"),
      f2_rows("10 0 0 settled from {from}, 2 more than ordered"),
    )
  })
}

test "settle refuses a bad number, and one that isn't this order's to count" {
  with_depot(header + "F1,C100,RICE,1\nF2,C100,TEA,1\nF3,C999,RICE,1\n", () => {
    expect run_command(key_command).exit_code == 1
    ending = each("R", "C")
    by_hand("ann 1 C100 PO Y 1 C200 PO Y 1 C100 {orders.tag_for("F3")} Y 9")
    by_hand("ann 3 1004 {ending} Y X 3 1005 {ending} Y X 9")

    for (words, message) in [
      ("F1", "order F1 can't be settled, since it's finished"),
      ("F3", "order F3 has no number in the journal, so give --from"),
      ("F2 --from 1002,1001", "stock order 1001 belongs to order F1"),
      ("F2 --from 1002,1003", "stock order 1003 hasn't been released or canceled"),
      ("F2 --from 1002,1004", "stock order 1004 is for C200, and not for C100"),
      ("F2 --from 1002,1005", "stock order 1005 has the tag of order F3"),
      ("F2 --from 1002,1006", "stock order 1006 doesn't exist"),
      ("F2 --from 1002,7,01002", "--from repeats a number: 1002,7,01002"),
    ] {
      expect_no_change(settle_command(words), message)
    }

    for from in ["", "1002,", "x", "-1002", "+1002", "1002.0", "9223372036854775808"] {
      expect_no_change(
        settle_command("F2 --from={from}"),
        "--from must be numbers with commas between them, as in 1001,1007",
      )
    }
  })
}

test "settle closes nothing if it has trouble with the stock program" {
  with_depot(demo_orders, () => {
    expect run_command(key_command).exit_code == 1
    (command, subject) = (settle_command("F2 --timeout 2s"), "order F2: the stock program")
    hang_next_stock_program()
    expect_no_change(
      command,
      "{subject} gave no prompt in 2s, and last showed \"REINDEXING\"",
      exit_code: 3,
    )

    ann = start_command("d", program: "stockroom")
    ann.type_text("ann\r3\r1002\r")
    wait(1s)
    expect_no_change(command, "{subject} said \"*** ORDER IN USE\"", exit_code: 3)

    ann.type_text("X\r9\r")
    expect ann.wait_for_exit(1s) == 0
    expect_done(command, f2_rows("0 10 0 settled from 1002"))
  })
}
