// An order that someone else has edited, or has open, is left alone.
import tasks
import server/scenarios { becomes_true, run_command, start_command, wait, write_file }
import /src/orders
import ./support/examples { header, one_order, one_order_keyed }
import ./support/expectations { expect_left_alone }
import ./support/machine { by_hand, cut_after, key_command, keyed, with_depot }

with scenarios

test "an order that a clerk has edited is left alone" {
  with_depot(one_order, () => {
    cut_after(each(1..=4))
    by_hand("ann 3 1001 {each("A RICE 5 Y", "A OIL 1 Y", "D BEANS Y", "R Y", "C Y")} X 9")
    expect_left_alone(1, "clerk: someone else has edited the order")
  })
}

test "an order that was edited under the driver's own name is left alone" {
  with_depot(one_order, () => {
    cut_after(3)
    by_hand("robot 3 1001 {each("A RICE 5 Y", "A OIL 1 Y", "D BEANS Y", "C Y")} X 9")
    expect_left_alone(1, "clerk: the order isn't as it was keyed")
  })
}

test "an order whose tag was removed or copied isn't entered again" {
  with_depot(one_order, () => {
    cut_after(2)
    (words, note) = each(
      ("3 1001 T PHONED X", "clerk: the order went in, but its tag can't be found now"),
      ("1 C100 {orders.tag_for("F1")} Y", "clerk: several orders have its tag"),
    )

    by_hand("ann {words} 9")
    expect_left_alone(1, note)
  })
}

test "an order that a clerk has open waits, and doesn't hold up the others" {
  with_depot(one_order, () => {
    cut_after(2)
    clerk = start_command("d", program: "stockroom")
    clerk.type_text("ann\r3\r1001\r")
    wait(1s)

    write_file("orders.csv", header + "F2,C200,RICE,1\n")
    result = run_command(key_command)
    expect result.exit_code == 3
    expect result.stderr == "keyonce: order F1: the stock program said \"*** ORDER IN USE\"\n"
    expect keyed() == ["C100 open BEANS:2/2", "C200 released RICE:1/1"]

    clerk.type_text("X\r9\r")
    expect clerk.wait_for_exit(1s) == 0
    expect run_command(key_command).stdout.count("\nF1 ") == 2
    expect keyed() == one_order_keyed + ["C200 released RICE:1/1"]
  })
}

test "a clerk's edit that races with a restart is never written over" {
  with_depot(one_order, () => {
    cut_after(2)
    (is_clerk_late, pause) = each((false, 0s), (false, 100ms), (true, 0s))
    results = simulate(only: [], () => tasks.map_index(2, at => {
      if at == 0 { return run_command(key_command) }
      _ = tasks.sleep(pause)
      if is_clerk_late { expect becomes_true(10m, () => keyed()[0].contains("RICE")) }
      run_command("d", input: "ann\r3\r1001\rA\rOIL\r1\rY\rX\r9\r", program: "stockroom")
    }))

    (driver, clerk) = (results[0], results[1])
    if clerk.stdout.contains("*** ORDER IN USE") {
      expect driver.exit_code == 0 and keyed() == one_order_keyed
    } else if clerk.stdout.contains("ORDER 1001 IS RELEASED") {
      expect driver.exit_code == 0 and keyed() == ["C100 released BEANS:2/2 RICE:5/5 OIL:1/1"]
    } else {
      expect driver.exit_code == if driver.stderr.contains("*** ORDER IN USE") { 3 } else { 1 }
      expect_left_alone(1, "clerk: someone else has edited the order")
      expect keyed() == ["C100 open BEANS:2/2 OIL:1/1"]
    }
  })
}
