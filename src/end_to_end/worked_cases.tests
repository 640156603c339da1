// Cases that cross several subjects, with every listing written out in full.
import server/scenarios { run_command, write_file }
import /src/orders { tag_for }
import /src/scripted
import /src/stockroom/depot { Line, Order, Product }
import ./support/examples { header }
import ./support/expectations { expect_listing, expect_no_change }
import ./support/machine {
  change_records, end_next_stock_program, key_command, put_in_depot, records, with_depot,
}

with scenarios

// F1 to F3 have gone in, F4 has been begun, and F5 is waiting.
const five_doubtful_orders = """
  e838c622 \{"orders":[\{"id":"F1","customer":"C100","items":[\{"product":"OIL","units":6}]},\{"id":"F2","customer":"C100","items":[\{"product":"OIL","units":12}]},\{"id":"F3","customer":"C100","items":[\{"product":"OIL","units":18}]},\{"id":"F4","customer":"C100","items":[\{"product":"OIL","units":24}]},\{"id":"F5","customer":"C100","items":[\{"product":"OIL","units":30}]}]}
  d7df6736 \{"step":["F1","begin"]}
  8654d3d1 \{"step":["F1",\{"open":1001}]}
  a041b5c6 \{"step":["F2","begin"]}
  7e67a15d \{"step":["F2",\{"open":1002}]}
  3be4f9a9 \{"step":["F3","begin"]}
  298970d9 \{"step":["F3",\{"open":1003}]}
  4f7c1026 \{"step":["F4","begin"]}

  """

// F1 has gone in, and none of its lines is journaled.
const one_partial_order = """
  6eaa6dfe \{"orders":[\{"id":"F1","customer":"C100","items":[\{"product":"BEANS","units":30},\{"product":"OIL","units":26},\{"product":"TEA","units":10}]}]}
  d7df6736 \{"step":["F1","begin"]}
  8654d3d1 \{"step":["F1",\{"open":1001}]}

  """

// An open stock order that has this id's tag.
fn tagged(id: orders.Code, changed_by: Str = "ROBOT", lines: [Line] = []) -> Order {
  Order { customer: "C100", reference: tag_for(id), changed_by, lines: copy lines }
}

test "one run leaves five orders for a clerk, each for its own reason" {
  with_depot(header, () => {
    write_file("j/orders.journal", five_doubtful_orders)
    oil = Line { product: "OIL", pack_size: 6, packs: 3, allocated: 3 }
    put_in_depot(1001, tagged("F1", changed_by: "ANN"))
    put_in_depot(1002, tagged("F2", lines: [oil]))
    put_in_depot(1004, tagged("F4"))
    put_in_depot(1005, tagged("F4"))
    put_in_depot(1006, tagged("F5"))

    before = records()
    expect_listing(key_command, 1, """
      ORDER  CUSTOMER  TAG           NUMBER  PRODUCT  ORDERED  SUPPLIED  SHORTED  UNRESOLVED  NOTE
      F1     C100      K32XC2TLVQV6  1001    OIL            6         0        0           6  clerk: someone else has edited the order
      F2     C100      KRYW6GM2QEMQ  1002    OIL           12         0        0          12  clerk: the order isn't as it was keyed
      F3     C100      KPSLOWAWMS5I  1003    OIL           18         0        0          18  clerk: the order went in, but its tag can't be found now
      F4     C100      KAFNXSE2HAGK  -       OIL           24         0        0          24  clerk: several orders have its tag
      F5     C100      KNTJI5UZKX5Z  -       OIL           30         0        0          30  clerk: an order has its tag, but wasn't keyed with this journal

      PRODUCT  ORDERED  SUPPLIED  SHORTED  UNRESOLVED
      OIL           90         0        0          90

      """)

    expect records() == before
  })
}

test "a partial order, a failed search, a changed order and a spreadsheet's file, in turn" {
  with_depot(header + "F1,C100,BEANS,30\nF1,C100,OIL,26\nF1,C100,TEA,10\n", () => {
    write_file("j/orders.journal", one_partial_order)
    beans = Line { product: "BEANS", pack_size: 12, packs: 2, allocated: 2 }
    put_in_depot(1001, tagged("F1", lines: [beans]))
    change_records((edit depot) => depot.products["OIL"] = Product {
      pack_size: 6,
      packs_in_stock: 2,
    })

    expect_listing(key_command, 1, """
      ORDER  CUSTOMER  TAG           NUMBER  PRODUCT  ORDERED  SUPPLIED  SHORTED  UNRESOLVED  NOTE
      F1     C100      K32XC2TLVQV6  1001    BEANS         30        24        6           0  6 over whole packs of 12
      F1     C100      K32XC2TLVQV6  1001    OIL           26        12       14           0  12 out of stock, 2 over whole packs of 6
      F1     C100      K32XC2TLVQV6  1001    TEA           10         0        0          10  clerk: no such product

      PRODUCT  ORDERED  SUPPLIED  SHORTED  UNRESOLVED
      BEANS         30        24        6           0
      OIL           26        12       14           0
      TEA           10         0        0          10

      """)

    // The search for F2 fails, and the stock program is started again for F3.
    write_file("orders.csv", header + "F2,C100,OIL,12\nF3,C100,OIL,5\n")
    pages: List<Text> = [
      "REFERENCE>",
      "ORDERS WITH REFERENCE {tag_for("F2")}\n*** INDEX DAMAGED\nOPTION>",
    ]

    Exec.register_once("stockroom", scripted.after_sign_on(pages))
    after_failed_search = """
      ORDER  CUSTOMER  TAG           NUMBER  PRODUCT  ORDERED  SUPPLIED  SHORTED  UNRESOLVED  NOTE
      F1     C100      K32XC2TLVQV6  1001    BEANS         30        24        6           0  6 over whole packs of 12
      F1     C100      K32XC2TLVQV6  1001    OIL           26        12       14           0  12 out of stock, 2 over whole packs of 6
      F1     C100      K32XC2TLVQV6  1001    TEA           10         0        0          10  clerk: no such product
      F2     C100      KRYW6GM2QEMQ  -       OIL           12         0        0          12  pending: not keyed yet
      F3     C100      KPSLOWAWMS5I  1002    OIL            5         0        5           0  less than a pack

      PRODUCT  ORDERED  SUPPLIED  SHORTED  UNRESOLVED
      BEANS         30        24        6           0
      OIL           43        12       19          12
      TEA           10         0        0          10

      """
    warning = "keyonce: order F2: the stock program said \"*** INDEX DAMAGED\"\n"
    expect_listing(key_command, 3, after_failed_search, warning)

    expect_listing("report --open --journal j", 3, """
      ORDER  CUSTOMER  TAG           NUMBER  PRODUCT  ORDERED  SUPPLIED  SHORTED  UNRESOLVED  NOTE
      F1     C100      K32XC2TLVQV6  1001    BEANS         30        24        6           0  6 over whole packs of 12
      F1     C100      K32XC2TLVQV6  1001    OIL           26        12       14           0  12 out of stock, 2 over whole packs of 6
      F1     C100      K32XC2TLVQV6  1001    TEA           10         0        0          10  clerk: no such product
      F2     C100      KRYW6GM2QEMQ  -       OIL           12         0        0          12  pending: not keyed yet

      PRODUCT  ORDERED  SUPPLIED  SHORTED  UNRESOLVED
      BEANS         30        24        6           0
      OIL           38        12       14          12
      TEA           10         0        0          10

      """)

    write_file("orders.csv", header + "F4,C100,OIL,6\nF3,C100,OIL,6\n")
    expect_no_change(key_command, "order F3 is already in the journal, with other contents")

    write_file(
      "orders.csv",
      "Units,Rep,Product,Customer,Order\r\n5,Ann, oil ,c100,f3\r\n7,Ann,rice,c100,-f5\r\n",
    )
    end_next_stock_program()
    result = run_command(key_command)
    expect result.exit_code == 3 and result.stdout == """
      ORDER  CUSTOMER  TAG           NUMBER  PRODUCT  ORDERED  SUPPLIED  SHORTED  UNRESOLVED  NOTE
      F1     C100      K32XC2TLVQV6  1001    BEANS         30        24        6           0  6 over whole packs of 12
      F1     C100      K32XC2TLVQV6  1001    OIL           26        12       14           0  12 out of stock, 2 over whole packs of 6
      F1     C100      K32XC2TLVQV6  1001    TEA           10         0        0          10  clerk: no such product
      F2     C100      KRYW6GM2QEMQ  -       OIL           12         0        0          12  pending: not keyed yet
      F3     C100      KPSLOWAWMS5I  1002    OIL            5         0        5           0  less than a pack
      -F5    C100      KQVHJ3VP6YXU  -       RICE           7         0        0           7  pending: not keyed yet

      PRODUCT  ORDERED  SUPPLIED  SHORTED  UNRESOLVED
      BEANS         30        24        6           0
      OIL           43        12       19          12
      RICE           7         0        0           7
      TEA           10         0        0          10

      """

    expect_listing("hand-over --journal j -- -f5", 0, """
      ORDER  CUSTOMER  TAG           NUMBER  PRODUCT  ORDERED  SUPPLIED  SHORTED  UNRESOLVED  NOTE
      -F5    C100      KQVHJ3VP6YXU  -       RICE           7         0        0           7  clerk: handed over

      PRODUCT  ORDERED  SUPPLIED  SHORTED  UNRESOLVED
      RICE           7         0        0           7

      """)
  })
}
