// After a power cut or any other failure, running it again keys each order once.
import server/scenarios { CommandResult, run_command, write_file }
import ./support/examples { header, one_order, one_order_keyed }
import ./support/expectations { expect_left_alone }
import ./support/listing { rows_in }
import ./support/machine { change_records, cut_after, key_command, keyed, records, with_depot }

with scenarios

// Runs `key` after a failure. If that tore the journal's end, the run has to warn of it and key
// nothing, and there's one more.
fn key_after_failure() -> CommandResult {
  stock = records()
  first = run_command(key_command)
  if not first.stderr.contains("the journal's end is torn") { return first }

  expect records() == stock
  expect (first.exit_code == 3) == first.stdout.contains("pending")
  second = run_command(key_command)
  CommandResult { ..second, stdout: first.stdout + second.stdout }
}

test "a change that went in unconfirmed isn't made again" {
  with_depot(one_order, () => {
    cut_after(each(1..=4))
    expect run_command(key_command).exit_code == 0
    expect keyed() == one_order_keyed
  })
}

test "an order gets there even if the power fails after every change" {
  with_depot(one_order, () => {
    for _ in 0..4 { cut_after(1) }
    expect run_command(key_command).exit_code == 0
    expect keyed() == one_order_keyed
  })
}

test "a doubtful order that never went in is entered, but only after a search" {
  with_depot(one_order, () => {
    cut_after(1)
    change_records((edit depot) => {
      depot.orders = Map()
      depot.is_index_damaged = true
    })

    expect_left_alone(3, "pending: may be partly keyed")

    change_records((edit depot) => depot.is_index_damaged = false)
    expect run_command(key_command).exit_code == 0
    expect keyed() == one_order_keyed
  })
}

test "a doubtful line keeps the pack size that it was keyed with" {
  with_depot(one_order, () => {
    cut_after(2)
    change_records((edit depot) => for _, edit product in depot.products { product.pack_size = 2 })
    expect run_command(key_command).stdout.ends_with("""
      BEANS         30        24        6           0
      RICE           5         4        1           0

      """)
    expect keyed() == ["C100 released BEANS:2/2 RICE:2/2"]
  })
}

test "whatever fails, and whenever, running it again keys the order once" {
  with_depot(one_order, () => {
    _ = simulate(() => run_command(key_command))
    expect key_after_failure().exit_code == 0
    expect keyed() == one_order_keyed
  })
}

test "whatever fails while it recovers from a cut, running it again keys the order once" {
  with_depot(one_order, () => {
    cut_after(2)
    _ = simulate(() => run_command(key_command))
    expect key_after_failure().exit_code == 0
    expect keyed() == one_order_keyed
  })
}

test "whatever fails, and whichever file comes next, some run lists how each order ended" {
  with_depot(one_order, () => {
    cut_after(3)
    write_file("orders.csv", header + "F2,C999,RICE,1\n")
    interrupted = simulate(() => run_command(key_command))

    write_file("orders.csv", header + "{each("F2", "F3")},C999,RICE,1\n")
    listed = rows_in(interrupted.stdout) + rows_in(key_after_failure().stdout)
    for row in rows_in(run_command("report --journal j").stdout) {
      expect listed.has(row) and not row.contains("pending")
    }
  })
}
