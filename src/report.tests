import ./orders { Item, Order }
import ./samples { entry_after, steps }

test "each order's lines are listed, and then each product's totals" {
  waiting = Entry(Order { id: "F2", customer: "C2", items: [Item { product: "BEANS", units: 12 }] })
  expect text([entry_after(steps()), waiting]) == """
    ORDER  CUSTOMER  TAG           NUMBER  PRODUCT  ORDERED  SUPPLIED  SHORTED  UNRESOLVED  NOTE
    F1     C1        K32XC2TLVQV6  1001    BEANS         30        24        6           0  6 over whole packs of 12
    F1     C1        K32XC2TLVQV6  1001    RICE           5         3        2           0  2 out of stock
    F2     C2        KRYW6GM2QEMQ  -       BEANS         12         0        0          12  pending: not keyed yet

    PRODUCT  ORDERED  SUPPLIED  SHORTED  UNRESOLVED
    BEANS         42        24        6          12
    RICE           5         3        2           0

    """
}

test "shortages need no clerk, and unfinished work is reported first" {
  shorted = entry_after(steps())
  for_clerk = each(
    entry_after([:leave(:several)]),
    entry_after(steps()[..3] + [:answer(:unknown_product), :finish]),
  )

  expect standing([]) == :done and standing([shorted]) == :done
  expect standing([shorted, for_clerk]) == :needs_clerk
  expect standing([for_clerk, entry_after(steps()[..each(0..5)])]) == :unfinished
}

test "a settled row's note has the numbers, and any excess" {
  entry = entry_after([:leave(:several), :close(:settled([999, 1001], [31, 5]))])
  expect note(entry, 0) == "settled from 999,1001, 1 more than ordered"
  expect note(entry, 1) == "settled from 999,1001" and standing([entry]) == :done
}
