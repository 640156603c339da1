// The listing of what was supplied, shorted or left for a clerk.
import unicode
import ./exit { Exit }
import ./progress { Entry, Tally }

// One product of one order, or of all the orders together.
data Row { product: Text, ordered: Int, tally: Tally }

spec fn adds_up(row: Row) -> Bool {
  row.tally.supplied + row.tally.shorted + row.tally.unresolved == row.ordered
}

fn rows_of(entry: Entry) -> List<Row> {
  claim result.size == entry.order.items.size
  claim every at, row in result {
    row.product == entry.order.items[at].product and row.ordered == entry.order.items[at].units
  }

  claim every at, row in result { row.tally == entry.tally(at) }
  claim every row in result { adds_up(row) }

  var rows = List<Row>()
  for at, item in entry.order.items {
    rows.push(Row { product: item.product, ordered: item.units, tally: entry.tally(at) })
  }

  rows
}

// A row's shorted units are what's left of those ordered, so claims needn't name that column.
spec type Column = ordered | supplied | unresolved

spec fn amount(column: Column, ordered: Int, tally: Tally) -> Int {
  match column {
    :ordered => ordered
    :supplied => tally.supplied
    :unresolved => tally.unresolved
  }
}

// The product's units in this column, over the order's first few items.
spec fn share_of(entry: Entry, count: Int, product: Str, column: Column) -> Int {
  range_list(0, count).sum(at => {
    if entry.order.items.get(at) is some(item) and item.product == product {
      amount(column, item.units, entry.tally(at))
    } else {
      0
    }
  })
}

spec fn sum_over(entries: [Entry], product: Str, column: Column) -> Int {
  entries.sum(entry => share_of(entry, entry.order.items.size, product, column))
}

type Totals = Map<Text, Row>

spec fn total_in(totals: Totals, product: Str, column: Column) -> Int {
  if totals.get(product) is some(total) { amount(column, total.ordered, total.tally) } else { 0 }
}

spec fn is_sound(totals: Totals) -> Bool {
  every product, total in totals { total.product == product and adds_up(total) }
}

fn add_row(edit totals: Totals, row: Row) {
  proved require is_sound(totals) and adds_up(row)
  claim is_sound(totals)
  claim every product: Text {
    totals.has(product) == ((old totals).has(product) or product == row.product)
  }

  claim every product: Text {
    every column: Column {
      total_in(totals, product, column)
        == total_in(old totals, product, column)
          + if product == row.product { amount(column, row.ordered, row.tally) } else { 0 }
    }
  }

  edit total =
    totals.get_or_insert(row.product, Row { product: row.product, ordered: 0, tally: Tally {} })
  total.ordered += row.ordered
  total.tally.supplied += row.tally.supplied
  total.tally.shorted += row.tally.shorted
  total.tally.unresolved += row.tally.unresolved
}

fn add_entry(edit totals: Totals, entry: Entry) {
  proved require is_sound(totals)
  claim is_sound(totals)
  claim every product, _ in old totals { totals.has(product) }
  claim every item in entry.order.items { totals.has(item.product) }
  claim every product: Text {
    every column: Column {
      total_in(totals, product, column)
        == total_in(old totals, product, column)
          + share_of(entry, entry.order.items.size, product, column)
    }
  }

  for at, row in rows_of(entry) {
    invariant every product: Text {
      every column: Column {
        total_in(totals, product, column)
          == total_in(old totals, product, column) + share_of(entry, at, product, column)
      }
    }

    add_row(edit totals, row)
  }
}

// Returns a row for each product, in the order of their codes.
fn totals_of(entries: [Entry]) -> List<Row> {
  claim every total in result { adds_up(total) }

  // Each total is the sum over all the orders.
  claim every total in result {
    every column: Column {
      amount(column, total.ordered, total.tally) == sum_over(entries, total.product, column)
    }
  }

  // Every product that was ordered has one total.
  claim every entry in entries {
    every item in entry.order.items { result.count(total => total.product == item.product) == 1 }
  }

  var totals = Map<Text, Row>()
  for at, entry in entries {
    invariant is_sound(totals)
    invariant every done in entries[..at] {
      every item in done.order.items { totals.has(item.product) }
    }

    invariant every product: Text {
      every column: Column {
        total_in(totals, product, column) == sum_over(entries[..at], product, column)
      }
    }

    add_entry(edit totals, entry)
  }

  totals.values().sorted_by(total => total.product[..])
}

// Says why the item at this position wasn't supplied in full. A refusal says the like of a whole
// order, by `clerk.state_of`.
fn explanation(entry: Entry, at: Size) -> Text {
  if entry.closing is some(closing) and entry.is_clerk_row(at) {
    units = entry.order.items[at].units
    if closing is :settled(_, sent) and sent[at] > units {
      return "{closing.description()}, {sent[at] - units} more than ordered"
    }

    return closing.description()
  }

  match entry.stage {
    :waiting | :begun | :opened => "pending: {entry.stage.description()}"
    :left(_) => "clerk: {entry.stage.description()}"
    :finished => match entry.answers[at] {
      :unknown_product => "clerk: no such product"
      :under_one_pack => "less than a pack"
      :keyed(line) => {
        out_of_stock = (line.packs - line.allocated) * line.pack_size
        part_pack = entry.order.items[at].units - line.packs * line.pack_size
        var causes = List<Text>()
        if out_of_stock > 0 { causes.push("{out_of_stock} out of stock") }
        if part_pack > 0 {
          causes.push("{part_pack} over whole packs of {line.pack_size}")
        }

        causes.join(", ")
      }
    }
  }
}

fn note(entry: Entry, at: Size) -> Text {
  claim if entry.is_entered_again { result.ends_with("entered again") }

  why = explanation(entry, at)
  if not entry.is_entered_again { return why }
  if why.is_empty() { "entered again" } else { "{why}, entered again" }
}

const headings: List<Text> = ["PRODUCT", "ORDERED", "SUPPLIED", "SHORTED", "UNRESOLVED"]
const alignments: List<unicode.Align> = [:left, :right, :right, :right, :right]

fn Row.cells(self) -> List<Text> {
  [@product, "{@ordered}", "{@tally.supplied}", "{@tally.shorted}", "{@tally.unresolved}"]
}

fn order_table(entries: [Entry]) -> Text {
  var rows: List<List<Text>> = [["ORDER", "CUSTOMER", "TAG", "NUMBER"] + headings + ["NOTE"]]
  for entry in entries {
    number = if entry.number is some(known) { "{known}" } else { "-" }
    order: List<Text> = [entry.order.id, entry.order.customer, entry.order.tag(), number]
    for at, row in rows_of(entry) { rows.push(order + row.cells() + [note(entry, at)]) }
  }

  unicode.format_table(rows, List.filled(4, unicode.Align.left) + alignments)
}

fn product_table(entries: [Entry]) -> Text {
  unicode.format_table([headings] + totals_of(entries).map(total => total.cells()), alignments)
}

pub fn text(entries: [Entry]) -> Text { "{order_table(entries)}\n{product_table(entries)}" }

spec fn has_unresolved(entry: Entry) -> Bool {
  any at in 0..entry.order.items.size { entry.tally(at).unresolved > 0 }
}

pub fn open_orders(entries: [Entry]) -> List<Entry> {
  claim every entry in entries {
    if has_unresolved(entry) { result.has(entry) }
  }

  claim every entry in result {
    entries.has(entry) and (has_unresolved(entry) or entry.order.items.is_empty())
  }

  entries.filter(entry => not entry.has_ended() or entry.needs_clerk())
}

pub fn standing(entries: [Entry]) -> Exit {
  claim result is not :failed

  // A run that reports success has no unresolved units.
  claim if result is :done {
    every entry in entries {
      every at in 0..entry.order.items.size { entry.tally(at).unresolved == 0 }
    }
  }

  // It asks to be run again exactly when an order is pending.
  claim (result is :unfinished) == entries.any(entry => entry.stage is :waiting | :begun | :opened)

  if entries.any(entry => not entry.has_ended()) { return :unfinished }
  if entries.any(entry => entry.needs_clerk()) { :needs_clerk } else { :done }
}
