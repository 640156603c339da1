// Which orders `key` and `report` list.
import server/scenarios { power_loss, run_command, start_command, wait, write_file }
import /src/orders
import /src/scripted
import ./support/examples { demo_orders, demo_report, header, one_order }
import ./support/listing { ids_in, rows_in }
import ./support/machine { by_hand, cut_after, key_command, with_depot }

with scenarios

test "a run lists its file's orders, the pending ones and the clerk's, and report lists them all" {
  with_depot(header + "F1,C100,RICE,1\nF2,C999,RICE,1\nF3,C100,RICE,1\n", () => {
    expect run_command(key_command).exit_code == 1
    write_file("orders.csv", header + "F4,C100,RICE,1\n")
    cut_after(1)

    // F2 is still waiting for a clerk, so it's listed whatever the file has.
    write_file("orders.csv", header + "F5,C100,RICE,1\nF3,C100,RICE,1\n")
    result = run_command(key_command)
    expect result.exit_code == 1 and ids_in(result.stdout) == ["F2", "F3", "F4", "F5"]
    expect result.stdout.ends_with("RICE           4         3        0           1\n")
    expect ids_in(run_command(key_command).stdout) == ["F2", "F3", "F5"]

    everything = run_command("report --journal j")
    expect everything.exit_code == 1 and ids_in(everything.stdout) == ["F1", "F2", "F3", "F4", "F5"]
  })
}

test "every run lists the whole of an order that has an unknown product" {
  with_depot(demo_orders, () => {
    expect run_command(key_command).exit_code == 1
    write_file("orders.csv", header)
    for _ in 0..2 {
      result = run_command(key_command)
      expect result.exit_code == 1 and rows_in(result.stdout) == rows_in(demo_report)[2..]
    }
  })
}

test "report --open lists the orders that have unresolved units, whole" {
  with_depot(demo_orders, () => {
    expect run_command(key_command).exit_code == 1
    result = run_command("report --open --journal j")
    expect result.exit_code == 1 and rows_in(result.stdout) == rows_in(demo_report)[2..]
    expect result.stdout.ends_with("""
      BEANS          4         0        4           0
      OIL           24        18        6           0
      RICE           8         0        0           8
      TEA           10         0        0          10

      """)

    write_file("orders.csv", header + "F4,C100,RICE,1\n")
    cut_after(1)
    later = run_command("report --open --journal j")
    expect later.exit_code == 3 and ids_in(later.stdout) == ["F2", "F2", "F2", "F3", "F4"]
  })
}

test "a power cut before the listing doesn't hide another file's order from the clerk" {
  with_depot(one_order, () => {
    cut_after(2)
    by_hand("ann 3 1001 T PHONED X 9")

    // The next file's run leaves F1 for a clerk, and the power fails as it searches for F2.
    write_file("orders.csv", header + "F2,C200,RICE,1\n")
    pages: List<Text> = [
      "REFERENCE>",
      "ORDERS WITH REFERENCE {orders.tag_for("F1")}\n0 FOUND\nOPTION>",
    ]
    Exec.register_once("stockroom", scripted.after_sign_on(pages))
    interrupted = start_command(key_command)
    wait(1s)
    power_loss()
    expect interrupted.stdout() == ""

    result = run_command(key_command)
    expect result.exit_code == 1 and ids_in(result.stdout) == ["F1", "F1", "F2"]
    expect result.stdout.count("clerk: the order went in, but its tag can't be found now") == 2
    expect ids_in(run_command(key_command).stdout) == ["F1", "F1", "F2"]
  })
}

test "the next run lists a closed order once more" {
  with_depot(demo_orders, () => {
    expect run_command(key_command).exit_code == 1
    write_file("orders.csv", header)
    expect run_command("write-off F2 --journal j").exit_code == 0
    expect ids_in(run_command(key_command).stdout) == ["F2", "F2", "F2", "F3"]

    expect run_command("write-off F2 --journal j").exit_code == 0
    expect ids_in(run_command(key_command).stdout) == ["F3"]
  })
}
