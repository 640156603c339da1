// An order that may be there twice is warned of, and marked in every listing.
import server/scenarios { power_loss, run_command }
import ./support/examples { header }
import ./support/expectations { reentry_warning }
import ./support/listing { rows_in }
import ./support/machine { by_hand, cut_after, key_command, keyed, with_depot }

with scenarios

test "a doubtful order that a clerk has retagged is entered again, with a warning" {
  with_depot(header + "F1,C100,RICE,5\n", () => {
    cut_after(1)
    by_hand("ann 3 1001 T PHONED A RICE 5 Y R Y X 9")

    result = run_command(key_command)
    expect result.exit_code == 0 and result.stderr == reentry_warning("F1")
    expect rows_in(result.stdout) == ["F1 C100 K32XC2TLVQV6 1002 RICE 5 5 0 0 entered again"]
    expect keyed() == ["C100 released RICE:5/5", "C100 released RICE:5/5"]
  })
}

test "a cut that blanks the warning doesn't hide that an order was entered again" {
  with_depot(header + "F1,C100,RICE,5\n", () => {
    cut_after(1)
    by_hand("ann 3 1001 T PHONED A RICE 5 Y R Y X 9")
    cut_after(2)

    for command in [key_command, "report --journal j"] {
      result = run_command(command)
      expect result.exit_code == 0 and result.stderr == ""
      expect rows_in(result.stdout) == ["F1 C100 K32XC2TLVQV6 1002 RICE 5 5 0 0 entered again"]
    }
  })
}

test "whatever fails, and whenever, no order is there twice without the listing saying so" {
  with_depot(header + "F1,C100,RICE,5\n", () => {
    cut_after(1)
    by_hand("ann 3 1001 T PHONED A RICE 5 Y R Y X 9")
    _ = simulate(() => run_command(key_command))
    power_loss()

    for command in ["report --journal j", key_command, key_command] {
      listing = run_command(command).stdout
      if keyed().size > 1 { expect rows_in(listing)[0].ends_with(" entered again") }
    }

    expect keyed().size == 2
  })
}
