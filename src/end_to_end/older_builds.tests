// Journals that older builds wrote still open, and their orders can be closed out.
import server/scenarios { run_command, write_file }
import ./support/examples { header }
import ./support/expectations {
  expect_listing, expect_no_change, once_closed, reentry_warning, salt_warning,
}
import ./support/history {
  History, closed_history, old_journal, retried_journal, twice_begun_journal, unclosed_history,
  with_history,
}
import ./support/machine {
  change_records, end_next_stock_program, key_command, keyed, settle_command, with_depot,
}

with scenarios

test "a clerk's round closes out an old journal" {
  with_history(unclosed_history, () => {
    expect_no_change(
      settle_command("F1 --from 1001,1005"),
      "stock order 1005 hasn't been released or canceled",
    )

    settled = """
      ORDER  CUSTOMER  TAG           NUMBER  PRODUCT  ORDERED  SUPPLIED  SHORTED  UNRESOLVED  NOTE
      F1     C100      K32XC2TLVQV6  1001    BEANS         30        30        0           0  settled from 1001,1006,1007, 6 more than ordered
      F1     C100      K32XC2TLVQV6  1001    RICE           5         4        1           0  settled from 1001,1006,1007

      PRODUCT  ORDERED  SUPPLIED  SHORTED  UNRESOLVED
      BEANS         30        30        0           0
      RICE           5         4        1           0

      """
    expect_listing(settle_command("f1 --from 1007,1001,1006"), 0, settled, salt_warning)
    expect_listing(settle_command("F1 --from 1006,1007,1001"), 0, settled)
    expect_no_change(
      settle_command("F1"),
      "order F1 can't be settled, since it's settled from 1001,1006,1007",
    )

    expect_listing("hand-over F4 --journal j", 0, """
      ORDER  CUSTOMER  TAG           NUMBER  PRODUCT  ORDERED  SUPPLIED  SHORTED  UNRESOLVED  NOTE
      F4     C100      KAFNXSE2HAGK  1003    RICE           2         0        0           2  clerk: handed over

      PRODUCT  ORDERED  SUPPLIED  SHORTED  UNRESOLVED
      RICE           2         0        0           2

      """)

    for number in [1007, 1006] {
      expect_no_change(
        settle_command("F4 --from {number}"),
        "stock order {number} belongs to order F1",
      )
    }

    expect_listing("write-off F2 --journal j", 0, """
      ORDER  CUSTOMER  TAG           NUMBER  PRODUCT  ORDERED  SUPPLIED  SHORTED  UNRESOLVED  NOTE
      F2     C200      KRYW6GM2QEMQ  1002    OIL           24        18        6           0  6 out of stock
      F2     C200      KRYW6GM2QEMQ  1002    TEA           10         0       10           0  written off
      F2     C200      KRYW6GM2QEMQ  1002    BEANS          4         0        4           0  less than a pack

      PRODUCT  ORDERED  SUPPLIED  SHORTED  UNRESOLVED
      BEANS          4         0        4           0
      OIL           24        18        6           0
      TEA           10         0       10           0

      """)

    expect_no_change(settle_command("F2"), "order F2 can't be settled, since it's written off")
    expect_listing(key_command, 1, """
      ORDER  CUSTOMER  TAG           NUMBER  PRODUCT  ORDERED  SUPPLIED  SHORTED  UNRESOLVED  NOTE
      F1     C100      K32XC2TLVQV6  1001    BEANS         30        30        0           0  settled from 1001,1006,1007, 6 more than ordered
      F1     C100      K32XC2TLVQV6  1001    RICE           5         4        1           0  settled from 1001,1006,1007
      F2     C200      KRYW6GM2QEMQ  1002    OIL           24        18        6           0  6 out of stock
      F2     C200      KRYW6GM2QEMQ  1002    TEA           10         0       10           0  written off
      F2     C200      KRYW6GM2QEMQ  1002    BEANS          4         0        4           0  less than a pack
      F3     C999      KPSLOWAWMS5I  -       RICE           8         0        0           8  clerk: no such customer
      F4     C100      KAFNXSE2HAGK  1003    RICE           2         0        0           2  clerk: handed over

      PRODUCT  ORDERED  SUPPLIED  SHORTED  UNRESOLVED
      BEANS         34        30        4           0
      OIL           24        18        6           0
      RICE          15         4        1          10
      TEA           10         0       10           0

      """)

    expect_listing("retry F3 --journal j", 0, """
      ORDER  CUSTOMER  TAG           NUMBER  PRODUCT  ORDERED  SUPPLIED  SHORTED  UNRESOLVED  NOTE
      F3     C999      KPSLOWAWMS5I  -       RICE           8         0        0           8  pending: not keyed yet

      PRODUCT  ORDERED  SUPPLIED  SHORTED  UNRESOLVED
      RICE           8         0        0           8

      """)

    end_next_stock_program()
    expect_listing(
      key_command,
      3,
      """
        ORDER  CUSTOMER  TAG           NUMBER  PRODUCT  ORDERED  SUPPLIED  SHORTED  UNRESOLVED  NOTE
        F3     C999      KPSLOWAWMS5I  -       RICE           8         0        0           8  pending: not keyed yet
        F4     C100      KAFNXSE2HAGK  1003    RICE           2         0        0           2  clerk: handed over

        PRODUCT  ORDERED  SUPPLIED  SHORTED  UNRESOLVED
        RICE          10         0        0          10

        """,
      "keyonce: can't sign on: the stock program ended, and last showed \"\"\n",
    )
  })
}

test "orders that an older build closed are reopened, and closed again" {
  with_history(closed_history, () => {
    reopened = """
      ORDER  CUSTOMER  TAG           NUMBER  PRODUCT  ORDERED  SUPPLIED  SHORTED  UNRESOLVED  NOTE
      F1     C100      K32XC2TLVQV6  1001    BEANS         30         0        0          30  clerk: someone else has edited the order
      F1     C100      K32XC2TLVQV6  1001    RICE           5         0        0           5  clerk: someone else has edited the order

      PRODUCT  ORDERED  SUPPLIED  SHORTED  UNRESOLVED
      BEANS         30         0        0          30
      RICE           5         0        0           5

      """
    expect_listing("reopen f1 --journal j", 0, reopened)
    expect_listing("reopen F1 --journal j", 0, reopened)

    expect_listing(settle_command("F4 --from 1007"), 0, """
      ORDER  CUSTOMER  TAG           NUMBER  PRODUCT  ORDERED  SUPPLIED  SHORTED  UNRESOLVED  NOTE
      F4     C100      KAFNXSE2HAGK  -       RICE           2         2        0           0  settled from 1007

      PRODUCT  ORDERED  SUPPLIED  SHORTED  UNRESOLVED
      RICE           2         2        0           0

      """)

    expect_no_change(settle_command("F1 --from 1006,1007"), "stock order 1007 belongs to order F4")
    expect_listing(settle_command("F1 --from 1006,1001"), 0, """
      ORDER  CUSTOMER  TAG           NUMBER  PRODUCT  ORDERED  SUPPLIED  SHORTED  UNRESOLVED  NOTE
      F1     C100      K32XC2TLVQV6  1001    BEANS         30        24        6           0  settled from 1001,1006
      F1     C100      K32XC2TLVQV6  1001    RICE           5         5        0           0  settled from 1001,1006

      PRODUCT  ORDERED  SUPPLIED  SHORTED  UNRESOLVED
      BEANS         30        24        6           0
      RICE           5         5        0           0

      """)

    expect_listing("reopen F2 --journal j", 0, """
      ORDER  CUSTOMER  TAG           NUMBER  PRODUCT  ORDERED  SUPPLIED  SHORTED  UNRESOLVED  NOTE
      F2     C200      KRYW6GM2QEMQ  1002    OIL           24        18        6           0  6 out of stock
      F2     C200      KRYW6GM2QEMQ  1002    TEA           10         0        0          10  clerk: no such product
      F2     C200      KRYW6GM2QEMQ  1002    BEANS          4         0        4           0  less than a pack

      PRODUCT  ORDERED  SUPPLIED  SHORTED  UNRESOLVED
      BEANS          4         0        4           0
      OIL           24        18        6           0
      TEA           10         0        0          10

      """)

    expect_no_change("reopen F5 --journal j", "order F5 can't be reopened, since it's finished")
    expect_listing(key_command, 1, """
      ORDER  CUSTOMER  TAG           NUMBER  PRODUCT  ORDERED  SUPPLIED  SHORTED  UNRESOLVED  NOTE
      F1     C100      K32XC2TLVQV6  1001    BEANS         30        24        6           0  settled from 1001,1006
      F1     C100      K32XC2TLVQV6  1001    RICE           5         5        0           0  settled from 1001,1006
      F2     C200      KRYW6GM2QEMQ  1002    OIL           24        18        6           0  6 out of stock
      F2     C200      KRYW6GM2QEMQ  1002    TEA           10         0        0          10  clerk: no such product
      F2     C200      KRYW6GM2QEMQ  1002    BEANS          4         0        4           0  less than a pack
      F4     C100      KAFNXSE2HAGK  -       RICE           2         2        0           0  settled from 1007

      PRODUCT  ORDERED  SUPPLIED  SHORTED  UNRESOLVED
      BEANS         34        24       10           0
      OIL           24        18        6           0
      RICE           7         7        0           0
      TEA           10         0        0          10

      """)
  })
}

test "an older build's retry of a reopened order stands, but a new one is refused" {
  with_history(History { journal: retried_journal }, () => {
    expect_no_change("retry F3 --journal j", once_closed("F3"))
    expect_no_change(
      "retry F6 --journal j",
      once_closed("F6", "hand it over, key it by hand and settle it"),
    )
    expect_no_change(
      "reopen F6 --journal j",
      "order F6 can't be reopened, since it's pending (not keyed yet)",
    )

    expect_listing("report --journal j", 3, """
      ORDER  CUSTOMER  TAG           NUMBER  PRODUCT  ORDERED  SUPPLIED  SHORTED  UNRESOLVED  NOTE
      F3     C999      KPSLOWAWMS5I  -       RICE           8         0        0           8  clerk: no such customer
      F6     C999      KDQAD5MTKUAD  -       RICE           2         0        0           2  pending: not keyed yet

      PRODUCT  ORDERED  SUPPLIED  SHORTED  UNRESOLVED
      RICE          10         0        0          10

      """)

    has_customer = each(false, true)
    if has_customer { change_records((edit depot) => depot.customers.push("C999")) }
    result = run_command(key_command)
    expect result.exit_code == 1 and result.stderr == ""
    expect_no_change("retry F6 --journal j", once_closed("F6"))
    if has_customer {
      expect keyed() == ["C999 released RICE:2/2"]
      expect_no_change("reopen F6 --journal j", "order F6 can't be reopened, since it's finished")
    } else {
      expect keyed() == []
    }
  })
}

test "the orders that an older build entered again are listed as such" {
  with_history(History { journal: twice_begun_journal }, () => {
    expect_listing("report --journal j", 3, """
      ORDER  CUSTOMER  TAG           NUMBER  PRODUCT  ORDERED  SUPPLIED  SHORTED  UNRESOLVED  NOTE
      F1     C100      K32XC2TLVQV6  1002    BEANS         30        24        6           0  6 over whole packs of 12, entered again
      F1     C100      K32XC2TLVQV6  1002    RICE           5         5        0           0  entered again
      F3     C999      KPSLOWAWMS5I  -       RICE           8         0        0           8  clerk: no such customer
      F4     C100      KAFNXSE2HAGK  -       RICE           2         0        0           2  pending: may be partly keyed, entered again
      F5     C100      KNTJI5UZKX5Z  -       RICE           7         0        0           7  pending: may be partly keyed
      F6     C999      KDQAD5MTKUAD  -       RICE           1         0        0           1  pending: may be partly keyed
      F7     C100      K3FVW5R27JY2  -       RICE           3         0        3           0  written off, entered again

      PRODUCT  ORDERED  SUPPLIED  SHORTED  UNRESOLVED
      BEANS         30        24        6           0
      RICE          26         5        3          18

      """)
  })
}

test "an order that an older build began, and that never went in, is listed as entered again" {
  with_depot(header + "F1,C100,RICE,5\n", () => {
    write_file("j/orders.journal", old_journal.lines()[..2].join("\n") + "\n")
    listing = """
      ORDER  CUSTOMER  TAG           NUMBER  PRODUCT  ORDERED  SUPPLIED  SHORTED  UNRESOLVED  NOTE
      F1     C100      K32XC2TLVQV6  1001    RICE           5         5        0           0  entered again

      PRODUCT  ORDERED  SUPPLIED  SHORTED  UNRESOLVED
      RICE           5         5        0           0

      """
    expect_listing(key_command, 0, listing, reentry_warning("F1"))
  })
}
