const header = "order,customer,product,units\n"

fn item(product: Code, units: Units) -> Item { Item { product, units } }

test "rows are gathered into orders, and a repeated product is added up" {
  expect parse(header + "f1,c1,rice,5\nF2,C2,OIL,1\n F1 ,C1,SALT, 2\nF1,C1,RICE,3\n") == [
    Order { id: "F1", customer: "C1", items: [item("RICE", 8), item("SALT", 2)] },
    Order { id: "F2", customer: "C2", items: [item("OIL", 1)] },
  ]
}

test "a spreadsheet's file is read by its column names" {
  expect parse("\u{feff}Units,Rep,Product,Customer,Order\r\n999999,Ann,OIL,C1,F1\r\n")
    == [Order { id: "F1", customer: "C1", items: [item("OIL", 999_999)] }]
}

test "a code can't smuggle in keystrokes, or overflow its field" {
  product = each("", "A B", "\"A\rY\"", "A\u{3}", "A\u{1b}[A", "É", "ABCDEFGHIJKLMNOPQRSTU")
  expect parse(header + "F1,C1,{product},1\n") fails BadRow { line: 2, .. }
}

test "units have to fit the stock program's field" {
  expect parse(header + "F1,C1,OIL,{each(0, -1, 1_000_000)}\n") fails BadRow { line: 2, .. }
  expect parse(header + "F1,C1,OIL,999999\nF1,C1,OIL,1\n") fails BadRow { line: 3, .. }
  expect parse(header + "F1,C1,OIL,1.5\n") fails csv.RecordError { line: 2, .. }
}

test "an order has one customer" {
  expect parse(header + "F1,C1,OIL,1\nF1,C2,RICE,1\n") fails BadRow {
    line: 3,
    problem: "order F1 has two customers",
  }
}

// If this changed, orders that an earlier version keyed would no longer be found.
test "an order's tag never changes" {
  expect Order { id: "F1", customer: "C1", items: [] }.tag() == "K32XC2TLVQV6"
}

test "sorting an order's rows doesn't make it another order" {
  both = parse(header + "F1,C1,OIL,1\nF1,C1,RICE,2\n")[0]
  expect both.is_same_as(parse(header + "F1,C1,RICE,2\nF1,C1,OIL,1\n")[0])

  other = parse(header + each("F1,C1,OIL,1\n", "F1,C1,OIL,1\nF1,C1,RICE,3\n"))[0]
  expect not both.is_same_as(other) and not other.is_same_as(both)
}

test "a file's only order isn't taken for its heading" {
  expect parse("F1,C1,OIL,1\n") fails BadRow { line: 1, .. }
}
