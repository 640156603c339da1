// These tests run the real driver and the real stand-in together, on a simulated machine. They
// cover plain keying. end_to_end/ has a file for each other subject, and its support/ has what they
// share.
import server/scenarios { CommandResult, run_command }
import ./end_to_end/support/examples {
  demo_keyed, demo_orders, demo_report, header, one_order, one_order_keyed,
}
import ./end_to_end/support/machine {
  change_records, cut_after, hang_next_stock_program, key_command, keyed, with_depot,
}
import ./stockroom/depot { Product }

with scenarios

test "orders are keyed and listed, and running it again changes nothing" {
  with_depot(demo_orders, () => {
    for command in [key_command, key_command, "report --journal j"] {
      expect run_command(command) == CommandResult { exit_code: 1, stdout: demo_report }
      expect keyed() == demo_keyed
    }
  })
}

test "an order in which nothing can be keyed is canceled" {
  with_depot(header + "F1,C100,BEANS,11\n", () => {
    expect run_command(key_command).exit_code == 0
    expect keyed() == ["C100 canceled"]
  })
}

test "the widest fields, and codes that look like keys, are keyed as they are" {
  code = each("ABCDEFGHIJ-_./012345", "Y", "X", "9", "MORE")
  with_depot(header + "{code},{code},{code},999999\n", () => {
    change_records((edit depot) => {
      depot.customers = [code]
      depot.products[code] = Product { pack_size: 1, packs_in_stock: 999_999 }
    })

    cut_after(2)
    expect run_command(key_command).exit_code == 0
    expect keyed() == ["{code} released {code}:999999/999999"]
  })
}

test "orders wait if the stock program never lets it sign on" {
  with_depot(one_order, () => {
    hang_next_stock_program()
    result = run_command(key_command)
    expect result.exit_code == 3 and result.stdout.count("pending: not keyed yet") == 2
    expect result.stderr
      == "keyonce: can't sign on: the stock program gave no prompt in 30s, and last showed \"REINDEXING\"\n"

    expect run_command(key_command).exit_code == 0
    expect keyed() == one_order_keyed
  })
}
