// The `hand-over` command.
import tasks
import server/scenarios { run_command }
import ./support/examples { demo_orders, one_order, one_order_keyed }
import ./support/expectations { expect_done, expect_left_alone, expect_no_change }
import ./support/machine { cut_after, end_next_stock_program, key_command, keyed, with_depot }

with scenarios

test "an order that's handed over is never keyed again, however far it had got" {
  with_depot(one_order, () => {
    saves = each(0..=4)
    if saves == 0 { end_next_stock_program() }
    cut_after(max(saves, 1))

    order = "F1 C100 K32XC2TLVQV6 {if saves < 2 { "-" } else { "1001" }}"
    expect_done("hand-over f1 --journal j", [
      "{order} BEANS 30 0 0 30 clerk: handed over",
      "{order} RICE 5 0 0 5 clerk: handed over",
    ])

    expect_left_alone(1, "clerk: handed over")
  })
}

test "only a pending order can be handed over" {
  with_depot(demo_orders, () => {
    expect run_command(key_command).exit_code == 1
    (id, state) =
      each(("F1", "finished"), ("F2", "finished"), ("F3", "left for a clerk (no such customer)"))
    expect_no_change(
      "hand-over {id} --journal j",
      "order {id} can't be handed over, since it's {state}",
    )
  })
}

test "an order that's handed over as a run starts is keyed or handed over, and not both" {
  with_depot(one_order, () => {
    cut_after(2)
    commands: List<Text> = [key_command, "hand-over F1 --journal j"]
    pause = each(0s, 100ms)
    results = simulate(only: [], () => tasks.map_index(2, at => {
      _ = tasks.sleep(pause * at)
      run_command(commands[at])
    }))

    if results[1].exit_code == 0 {
      expect results[0].exit_code == 1 and keyed() == ["C100 open BEANS:2/2"]
    } else {
      expect results[0].exit_code == 0 and results[1].exit_code == 2 and keyed() == one_order_keyed
    }
  })
}
