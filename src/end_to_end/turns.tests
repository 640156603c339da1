// Runs take turns with the journal, and with the stock program.
import io
import tasks
import server/scenarios {
  CommandResult, power_loss, read_file, run_command, start_command, wait, write_file,
}
import /src/main as keyonce
import /src/stockroom/main as stockroom
import ./support/examples { demo_depot, one_order, one_order_keyed }
import ./support/expectations { expect_no_change, journal_in_use, program_in_use }
import ./support/history { unclosed_history, with_history }
import ./support/machine {
  clerk_commands, key_command, key_with, keyed, settle_command, start_hung_run, with_depot,
}

with scenarios

// The stand-in, which leaves a mark if it's started while another is running. It takes this long to
// give its first prompt.
fn lone_stockroom(delay: Duration) -> u8 {
  _running = io.lock("running", 0s) catch _ {
    io.save("overlapped", "") catch _ {}
    return 1
  }

  _ = tasks.sleep(delay)
  stockroom.main()
}

test "several runs at once key each order once" {
  with_depot(one_order, () => {
    results = simulate(only: [], () => tasks.map_index(3, _ => run_command(key_command)))
    expect keyed() == one_order_keyed
    for result in results {
      expect result.exit_code == 0
        or result == CommandResult { exit_code: 2, stderr: journal_in_use }
    }
  })
}

test "a run waits 5 s for another, and then stops without keying anything" {
  with_depot(one_order, () => {
    stuck = start_hung_run(key_command)
    expect run_command(key_command) == CommandResult { exit_code: 2, stderr: journal_in_use }
    expect keyed() == []

    patient = start_command(key_command)
    wait(4s)
    stuck.signal(:kill)
    expect patient.wait_for_exit(1m) == 0
    expect keyed() == one_order_keyed
  })
}

test "a run with another journal waits 5 s for the stock program, and then keys nothing" {
  with_depot(one_order, () => {
    stuck = start_hung_run(key_command)
    started = Clock.monotonic()
    expect run_command(key_with("k")) == CommandResult { exit_code: 2, stderr: program_in_use }
    expect 5s <= Clock.monotonic() - started < 5.5s
    expect keyed() == [] and read_file("k/orders.journal") is none

    if each(false, true) { power_loss() } else { stuck.signal(:kill) }
    expect run_command(key_with("k")).exit_code == 0
    expect keyed() == one_order_keyed
  })
}

test "a run waits 5 s in all for the journal and the stock program, and report never waits" {
  with_depot(one_order, () => {
    _stuck = start_hung_run(key_command)

    // This one holds the other journal for its own 5 s.
    _waiting = start_command(key_with("k"))
    wait(2s)

    started = Clock.monotonic()
    expect run_command("report --journal j").exit_code == 3
    expect Clock.monotonic() - started < 0.5s
    expect run_command(key_with("k")) == CommandResult { exit_code: 2, stderr: program_in_use }
    expect 5s <= Clock.monotonic() - started < 5.5s
  })
}

test "whatever their journals, runs never have the stock program at the same time" {
  journals = ["j", each("j", "k"), each("k", "l")]
  files: List<(Str, [u8])> = [("d/depot.json", demo_depot), ("orders.csv", one_order)]

  // A run is only kept out if the one ahead of it takes more than 5 s.
  delay = each(0s, 6s)
  scenarios.run(
    keyonce.main,
    autostart: false,
    files: files,
    other_programs: _ => lone_stockroom(delay),
    () => {
      results =
        simulate(only: [], () => tasks.map_index(3, at => run_command(key_with(journals[at]))))
      expect read_file("overlapped") is none and keyed() == one_order_keyed

      // One journal's runs key the order, and the others that get a turn leave it for a clerk.
      winner =
        results.find_where(result => result.exit_code == 0) else panic("one of them keyed it")
      for at, result in results {
        if result.exit_code == 2 {
          expect result.stdout == "" and [journal_in_use, program_in_use].has(result.stderr)
        } else if journals[at] == journals[winner] {
          expect result.exit_code == 0
        } else {
          expect result.exit_code == 1
            and result.stdout.count("wasn't keyed with this journal") == 2
        }
      }
    },
  )
}

test "a clerk's command waits 5 s for the journal, and then stops" {
  with_depot(one_order, () => {
    _stuck = start_hung_run(key_command)
    started = Clock.monotonic()
    expect_no_change(each(clerk_commands), "another run is using the journal")
    expect 5s <= Clock.monotonic() - started < 5.5s
  })
}

test "only settle waits for the stock program" {
  with_history(unclosed_history, () => {
    write_file("orders.csv", one_order)
    _stuck = start_hung_run(key_with("k"))
    expect_no_change(settle_command("F1"), "another run is using the stock program")
    for words in ["hand-over F4", "retry F3", "write-off F2", "reopen F2"] {
      expect run_command("{words} --journal j").exit_code == 0
    }
  })
}
