// Takes apart what a command printed. That may be several listings in a row, or none.

// The words of each row, without the headings.
data Tables { orders: List<List<Text>> = [], totals: List<List<Text>> = [] }

// The product, and its units ordered, supplied, shorted and unresolved. An order's row has more.
const words_in_total = 5

fn tables_in(output: Str) -> Tables {
  var tables = Tables {}
  for line in output.lines() {
    words = line.words().map(word => copy word)
    if words is [] | ["ORDER", "CUSTOMER", ..] | ["PRODUCT", "ORDERED", ..] { continue }
    if words.size == words_in_total { tables.totals.push(words) } else { tables.orders.push(words) }
  }

  tables
}

// The orders' rows, without their padding.
pub fn rows_in(output: Str) -> List<Text> { tables_in(output).orders.map(row => row.join(" ")) }

// The id at the start of each of those rows.
pub fn ids_in(output: Str) -> List<Text> { tables_in(output).orders.map(row => row[0]) }

// The products' totals, without their padding.
pub fn totals_in(output: Str) -> List<Text> { tables_in(output).totals.map(row => row.join(" ")) }

// Every row, with just the columns that `Model.listing` has.
pub fn units_in(output: Str) -> List<Text> {
  rows = tables_in(output).orders.map(row => {
    mark = if row.last_items(2) is ["entered", "again"] { " again" } else { "" }
    "{row[0]} {row[4..9].join(" ")}{mark}"
  })

  rows + totals_in(output)
}
