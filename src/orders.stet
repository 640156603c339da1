// Field orders, the CSV file that they come in, and the tag that marks each in the stock program.
import codec
import csv
import json { Json }
import sha256

// These two limits are the widths of the stock program's fields.
const max_code_size = 20
const max_units = 999_999

// An order's id, or a customer's or a product's code. Codes get typed at a terminal, so they can't
// hold a space or a control character.
pub type Code = Text where is_code(it)

pub const code_rule: Text = "1 to {max_code_size} letters, digits or any of - _ . /"

pub type Units = Int where 1 <= it <= max_units

pub data Item { product: Code, units: Units }

pub data Order { id: Code, customer: Code, items: List<Item> } where has_no_repeats(items)

pub Order is Json

pub data BadCode { name: Text }

BadCode is Shown {
  fn text(self) -> Text { "{@name} must be {code_rule}" }
}

pub data BadRow { line: Int, problem: Text }

BadRow is Shown {
  fn text(self) -> Text { "line {@line}: {@problem}" }
}

data Row { order: Text, customer: Text, product: Text, units: Int }

Row is csv.Csv

fn is_code(text: Str) -> Bool {
  1 <= text.size <= max_code_size
    and text.bytes.all(byte => byte is 'A'..='Z' | '0'..='9' | '-' | '_' | '.' | '/')
}

fn has_no_repeats(items: [Item]) -> Bool {
  every later in 0..items.size {
    every earlier in 0..later { items[earlier].product != items[later].product }
  }
}

// Returns what goes in the order's reference field, which holds 12 characters. The tag comes from
// the id and not from the journal, so a search finds the order even if the journal has been lost.
pub fn tag_for(id: Code) -> Text { "K{codec.base32(sha256.sha256(id)).first_bytes(11)}" }

pub fn Order.tag(self) -> Text { tag_for(@id) }

// Whether two orders ask for the same things, however their rows were sorted.
pub fn Order.is_same_as(self, other: Order) -> Bool {
  @id == other.id
    and @customer == other.customer
    and @items.size == other.items.size
    and @items.all(item => other.items.has(item))
}

// Puts the text in capitals. `name` says what it was given as, for the message.
pub fn read_code(text: Str, name: Str) -> Code {
  Code.of(text.upper_ascii()) else fail BadCode { name }
}

fn read_cell(cell: Str, name: Str, line: Int) -> Code {
  read_code(cell, name) catch e { fail BadRow { line, problem: "{e}" } }
}

fn read_units(units: Int, line: Int) -> Units {
  Units.of(units)
    else fail BadRow { line, problem: "an order must have 1 to {max_units} units of a product" }
}

// Two stray quotes, such as ditto marks, make one cell of all that's between them. If that crosses
// from one row of five columns to the next, it takes in this many commas.
const commas_in_hidden_row = 4

fn check_for_hidden_row(cells: [Text], line: Int) {
  if cells.any(cell => cell.has('\n') and cell.count(",") >= commas_in_hidden_row) {
    fail BadRow {
      line,
      problem: "a quoted cell has a line break and {commas_in_hidden_row} or more commas, so it may hide a row",
    }
  }
}

data Draft { customer: Code, units: Map<Code, Units> = Map() }

spec fn Row.gives(self, id: Code, product: Code, units: Units) -> Bool {
  @order.upper_ascii() == id and @product.upper_ascii() == product and @units == units
}

spec fn is_from_a_row(id: Code, product: Code, units: Units) -> Bool {
  any csv.Reader.decode<Row> returned row { row.gives(id, product, units) }
}

// Returns the orders in the order of their first rows.
pub fn parse(text: Str) -> List<Order> {
  // An order has just the units that one row gives for each of its products.
  claim if succeeds {
    every order in result {
      every item in order.items { is_from_a_row(order.id, item.product, item.units) }
    }
  }

  // No row is lost or written over.
  claim if succeeds {
    every csv.Reader.decode<Row> returned row {
      any order in result {
        any item in order.items { row.gives(order.id, item.product, item.units) }
      }
    }
  }

  // What's left of a row that was cut off may look like a whole one.
  if not text.is_empty() and not text.ends_with("\n") {
    fail BadRow {
      line: text.count("\n") + 1,
      problem: "there's no line break at its end, so the file may have been cut off",
    }
  }

  var drafts = Map<Code, Draft>(), reader = csv.named_reader(text, ',')
  check_for_hidden_row(reader.names, reader.line)
  reader.rename_columns(name => name.trim().lower_ascii())

  // `decode` only looks at the heading when there's a row below it.
  for column in csv.column_names<Row>() {
    if not reader.names.has(column) {
      fail BadRow { line: reader.line, problem: "the heading has no {column} column" }
    }
  }

  while reader.next() {
    invariant every id, draft in drafts {
      every product, units in draft.units { is_from_a_row(id, product, units) }
    }

    invariant every csv.Reader.decode<Row> returned row {
      any id, draft in drafts {
        any product, units in draft.units { row.gives(id, product, units) }
      }
    }

    line = reader.line
    check_for_hidden_row(reader.row, line)
    row = reader.decode<Row>(csv.RecordOptions { trim_cells: true })
    id = read_cell(row.order, "the order", line)
    customer = read_cell(row.customer, "the customer", line)
    product = read_cell(row.product, "the product", line)

    edit draft = drafts.get_or_insert(id, Draft { customer })
    if draft.customer != customer {
      fail BadRow { line, problem: "order {id} has two customers" }
    }

    if draft.units.has(product) {
      fail BadRow { line, problem: "order {id} already has a row for {product}" }
    }

    draft.units[product] = read_units(row.units, line)
  }

  drafts.map((id, draft) => Order {
    id,
    customer: draft.customer,
    items: draft.units.map((product, units) => Item { product, units }),
  })
}
