// A journal that's missing, torn or damaged.
import server/scenarios {
  CommandResult, read_file, read_file_bytes, remove_file, run_command, write_file,
}
import /src/report
import ./support/examples { demo_orders, header, one_order }
import ./support/expectations {
  damage_warning, expect_left_alone, expect_listing, expect_no_change,
}
import ./support/history { old_journal }
import ./support/listing { rows_in }
import ./support/machine { by_hand, clerk_commands, cut_after, key_command, keyed, with_depot }

with scenarios

test "a journal that's missing or damaged isn't reported as empty" {
  with_depot(demo_orders, () => {
    expect run_command("report --journal j") == CommandResult {
      exit_code: 2,
      stderr: "keyonce: \"j/orders.journal\": no such file or folder\n",
    }

    write_file("j/orders.journal", "00000000 \{\"\n00000000 \{\"\n")
    expect run_command(each("report --journal j", key_command))
      == CommandResult { exit_code: 2, stderr: "keyonce: the journal is damaged at line 1\n" }
  })
}

test "a record that no longer matches its checksum is reported by its line" {
  with_depot(header, () => {
    write_file(
      "j/orders.journal",
      """
        e8f83738 \{"orders":[\{"id":"F1","customer":"C100","items":[\{"product":"OIL","units":6}]}]}
        d7df6736 \{"step":["F1","begun"]}
        8654d3d1 \{"step":["F1",\{"open":1001}]}

        """,
    )

    expect_no_change("report --journal j", "the journal is damaged at line 2")
  })
}

test "losing the journal doesn't get an order keyed twice" {
  with_depot(one_order, () => {
    expect run_command(key_command).exit_code == 0
    remove_file("j/orders.journal")
    expect_left_alone(1, "clerk: an order has its tag, but wasn't keyed with this journal")
  })
}

test "a journal that's zeros from byte 100 on gets a warning from report and from key" {
  with_depot(demo_orders, () => {
    expect run_command(key_command).exit_code == 1
    whole = read_file_bytes("j/orders.journal") else panic("it was written")
    write_file("j/orders.journal", whole[..100] + List.filled(whole.size - 100, u8(0)))
    write_file("orders.csv", header)

    for command in ["report --journal j", key_command] {
      expect run_command(command) == CommandResult {
        exit_code: 0,
        stdout: report.text([]),
        stderr: damage_warning(whole.size),
      }
    }

    expect run_command("report --journal j")
      == CommandResult { exit_code: 0, stdout: report.text([]) }
  })
}

test "an old journal still opens, and a torn end adds only the warning" {
  with_depot(header, () => {
    torn = each(0, 40)
    write_file("j/orders.journal", concat([old_journal, List.filled(torn, u8(0))]))
    for command in ["report --journal j", key_command] {
      result = run_command(command)
      expect result.exit_code == 0
      expect rows_in(result.stdout) == ["F1 C100 K32XC2TLVQV6 1001 RICE 5 5 0 0"]
      expect result.stderr == if torn == 0 { "" } else { damage_warning(40) }
    }
  })
}

test "a run that drops the journal's end journals and lists its file, and the next keys it" {
  file = """
    order,customer,product,units,note
    F1,C100,RICE,5,"Unit 2, Mill Lane,
    back door, ring first"
    F8,C200,OIL,6,"a, b, c, d, e"

    """
  with_depot(file, () => {
    torn = `f8a056ed {"step":["F1",{"leave":"handed_over"}`
    write_file("j/orders.journal", "{old_journal.lines()[0]}\n{torn}")
    listing = """
      ORDER  CUSTOMER  TAG           NUMBER  PRODUCT  ORDERED  SUPPLIED  SHORTED  UNRESOLVED  NOTE
      F1     C100      K32XC2TLVQV6  -       RICE           5         0        0           5  pending: not keyed yet
      F8     C200      KUONW4UIR7LC  -       OIL            6         0        0           6  pending: not keyed yet

      PRODUCT  ORDERED  SUPPLIED  SHORTED  UNRESOLVED
      OIL            6         0        0           6
      RICE           5         0        0           5

      """
    expect_listing(key_command, 3, listing, damage_warning(torn.size))
    expect_listing("report --journal j", 3, listing)
    expect keyed() == []

    result = run_command(key_command)
    expect result.exit_code == 0 and result.stderr == ""
    expect keyed() == ["C100 released RICE:5/5", "C200 released OIL:1/1"]
  })
}

test "a hand-over that's lost with the journal's end can be repeated before anything is keyed" {
  with_depot(header + "F4,C100,RICE,2\n", () => {
    cut_after(1)
    expect run_command("hand-over F4 --journal j").exit_code == 0
    by_hand("ann 3 1001 T PHONED A RICE 2 Y R Y X 9")
    whole = read_file_bytes("j/orders.journal") else panic("it was written")
    write_file("j/orders.journal", whole[..whole.size - 3])

    result = run_command(key_command)
    expect keyed() == ["C100 released RICE:2/2"]
    expect result.exit_code == 3 and result.stderr == damage_warning(46)
    expect rows_in(result.stdout)
      == ["F4 C100 KAFNXSE2HAGK - RICE 2 0 0 2 pending: may be partly keyed"]

    expect run_command("hand-over F4 --journal j").exit_code == 0
    expect run_command(key_command).exit_code == 1 and keyed() == ["C100 released RICE:2/2"]
  })
}

test "a clerk's command drops a damaged end with a warning, and stops at other damage" {
  with_depot(header, () => {
    command = each(clerk_commands)
    write_file("j/orders.journal", concat([old_journal, List.filled(40, u8(0))]))
    expect run_command(command).stderr.starts_with(damage_warning(40))
    expect read_file("j/orders.journal") == old_journal

    write_file("j/orders.journal", old_journal.replace("1001", "1002"))
    expect_no_change(command, "the journal is damaged at line 3")
  })
}
