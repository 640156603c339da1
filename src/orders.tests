const header = "order,customer,product,units\n"

fn item(product: Code, units: Units) -> Item { Item { product, units } }

test "rows are gathered into orders, wherever they are in the file" {
  expect parse(header + "f1,c1,rice,5\nF2,C2,OIL,1\n F1 ,C1,SALT, 2\nF1,C1,OIL,3\n") == [
    Order { id: "F1", customer: "C1", items: [item("RICE", 5), item("SALT", 2), item("OIL", 3)] },
    Order { id: "F2", customer: "C2", items: [item("OIL", 1)] },
  ]
}

test "a spreadsheet's file is read by its column names" {
  expect parse("\u{feff}Units,Rep,Product,Customer,Order\r\n999999,Ann,OIL,C1,F1\r\n")
    == [Order { id: "F1", customer: "C1", items: [item("OIL", 999_999)] }]
}

test "a code can't smuggle in keystrokes, or overflow its field" {
  product = each("", "A B", "\"A\rY\"", "A\u{3}", "A\u{1b}[A", "É", "ABCDEFGHIJKLMNOPQRSTU")
  expect parse(header + "F1,C1,{product},1\n") fails BadRow { line: 2, .. }
}

test "a bad code's message says which column it's in" {
  (row, column) =
    each(("F:1,C1,OIL", "order"), ("F1,C:1,OIL", "customer"), ("F1,C1,O:L", "product"))
  expect parse(header + "{row},1\n") fails BadRow {
    line: 2,
    problem: "the {column} must be 1 to 20 letters, digits or any of - _ . /",
  }
}

test "units have to fit the stock program's field" {
  expect parse(header + "F1,C1,OIL,{each(0, -1, 1_000_000)}\n") fails BadRow { line: 2, .. }
  expect parse(header + "F1,C1,OIL,1.5\n") fails csv.RecordError { line: 2, .. }
}

test "an order has one row for a product, whatever their units" {
  expect parse(header + "F1,C1,OIL,999999\nF1,C1,OIL,{each(0, 1, 999_999)}\n") fails BadRow {
    line: 3,
    problem: "order F1 already has a row for OIL",
  }
}

test "an order has one customer" {
  expect parse(header + "F1,C1,OIL,1\nF1,C2,RICE,1\n") fails BadRow {
    line: 3,
    problem: "order F1 has two customers",
  }
}

// If this changed, orders that an earlier version keyed would no longer be found.
test "an order's tag never changes" {
  expect Order { id: "F1", customer: "C1", items: [] }.tag() == "K32XC2TLVQV6"
}

test "sorting an order's rows doesn't make it another order" {
  both = parse(header + "F1,C1,OIL,1\nF1,C1,RICE,2\n")[0]
  expect both.is_same_as(parse(header + "F1,C1,RICE,2\nF1,C1,OIL,1\n")[0])

  other = parse(header + each("F1,C1,OIL,1\n", "F1,C1,OIL,1\nF1,C1,RICE,3\n"))[0]
  expect not both.is_same_as(other) and not other.is_same_as(both)
}

test "a file's only order isn't taken for its heading" {
  expect parse("F1,C1,OIL,1\n") fails BadRow { line: 1, .. }
}

// The lines of a file that may have lost its heading, or been cut off or wiped by a power cut.
type Kept = Int where 1 <= it < header.size - 1
type Product = oil | rice
type FileLine = heading | row(Product, Few) | blank | cut_heading(Kept) | zeros
type Few = Int where 1 <= it <= 9
type FileLines = List<FileLine> where it.size <= 4

fn text_of(line: FileLine) -> Text {
  match line {
    :heading => header
    :row(product, units) => "F1,C1,{product},{units}\n"
    :blank => "\n"
    :cut_heading(kept) => "{header[..kept]}\n"
    :zeros => "\u{0}\u{0}\u{0}\n"
  }
}

test "a file is read only if it's a heading and then rows with no repeat, and none of its units are lost" (
  drawn: FileLines,
) {
  lines = List.filled(each(0, 1), FileLine.heading) + drawn
  file = lines.map(line => text_of(line)).join("")
  filled = lines.filter(line => line is not :blank)
  products =
    Set.of(filled.filter_map(line => if line is :row(product, _) { product } else { none }))
  is_sound = filled.first() == :heading and products.size == filled.size - 1

  read = parse(file) catch _ {
    expect not is_sound
    return
  }

  expect is_sound
  expect read.sum(order => order.items.sum(item => Int(item.units)))
    == lines.sum(line => if line is :row(_, units) { Int(units) } else { 0 })
}

test "every column is needed, even if there are no rows" {
  column = each("order", "customer", "product", "units")
  expect parse("\n" + header.replace(column, "note")) fails BadRow {
    line: 2,
    problem: "the heading has no {column} column",
  }
}

// A row whose id and product may be in small letters, with spaces around them.
type OrderId = f1 | f2
data Typed { id: OrderId, product: Product, units: Few, is_untidy: Bool }
type TypedRows = List<Typed> where it.size <= 5

fn Typed.codes(self) -> (Text, Text) { (@id.name.upper_ascii(), @product.name.upper_ascii()) }

fn Typed.line(self) -> Text {
  (id, product) = if @is_untidy { (" {@id} ", " {@product} ") } else { @codes() }
  "{id},C1,{product},{@units}\n"
}

test "each row is an item of its own, or the file is refused at the first repeat" (
  rows: TypedRows,
) {
  file = header + rows.map(row => row.line()).join("")
  for at, row in rows {
    if not rows[..at].any(earlier => earlier.codes() == row.codes()) { continue }
    (id, product) = row.codes()
    expect parse(file) fails BadRow {
      line: at + 2,
      problem: "order {id} already has a row for {product}",
    }

    return
  }

  read = parse(file).flat_map(order => {
    order.items.map(wanted => "{order.id},C1,{wanted.product},{wanted.units}\n")
  })

  expect read.sorted() == rows.map(row => Typed { ..row, is_untidy: false }.line()).sorted()
}

test "a file that's cut anywhere inside a line is refused" (units: [Units; 2]) {
  ending = each("\n", "\r\n")
  grid: List<List<Text>> = [
    ["order", "customer", "product", "units"],
    ["F10", "C10", "RICE", "{units[0]}"],
    ["F20", "C20", "OIL", "{units[1]}"],
  ]

  whole = [
    Order { id: "F10", customer: "C10", items: [item("RICE", units[0])] },
    Order { id: "F20", customer: "C20", items: [item("OIL", units[1])] },
  ]

  // Any column may come last, and part of a code is still a code.
  first = each(0..4)
  var file = ""
  for at, cells in grid {
    line = (cells[first..] + cells[..first]).join(",") + ending
    for kept in 1..line.size { expect parse(file + line[..kept]) fails _ }
    file += line
    expect parse(file) == whole[..at]
  }
}

// Notes as a person types them, who doesn't know what a quote means in CSV.
test "whatever the notes are, each line is read as an order or the file is refused" {
  (column, ending) = (each(0..=4), each("\n", "\r\n"))
  notes: List<Text> = ["", "noon", `"`, `"noon`, `12"`, `"noon"`, `""`]
  for drawn in 0..notes.size.pow(4) {
    var file = "", has_stray_quote = false
    for line in 0..4 {
      note = notes[drawn / notes.size.pow(line) % notes.size]
      var cells = (if line == 0 { header.trim() } else { "F{line},C1,OIL,1" }).split(',').list()
      cells.insert(column, note)
      file += cells.join(",") + ending
      if note.count(`"`) == 1 { has_stray_quote = true }
    }

    read = parse(file) catch _ {
      expect has_stray_quote
      continue
    }

    expect read.map(order => order.id) == ["F1", "F2", "F3"]
  }
}

test "a note is only refused if it has both a line break and four commas" {
  (commas, gap) = (each(0..=5), each(" ", "\n", "\r\n"))
  note = "\"{",".repeat(commas / 2)}{gap}{",".repeat(commas - commas / 2)}\""

  // The row begins on line 5, and the commas of its other note don't count.
  earlier = "order,customer,product,units,note,more\n\nF1,C1,OIL,1,\"back\ndoor\",\n"
  file = "{earlier}F2,C1,OIL,1,\"a, b, c, d, e\",{note}\n"
  if gap == " " or commas < 4 {
    expect parse(file).size == 2
  } else {
    expect parse(file) fails BadRow { line: 5, .. }
  }
}
