// Closes an order's clerk rows by reading what the stock program really sent.
import system
import ./clerk { wrong_state }
import ./dialogue { Session }
import ./journal { Entries, Journal }
import ./orders { Code, Order }
import ./progress { Entry, Numbers, Sent }
import ./screen { Program }
import ./stock { Line, Sheet }
import ./turn { Turn }

pub data NoNumber { id: Code }

NoNumber is Shown {
  fn text(self) -> Text { "order {@id} has no number in the journal, so give --from" }
}

pub data Unusable { number: Int, why: Text }

Unusable is Shown {
  fn text(self) -> Text { "stock order {@number} {@why}" }
}

fn own_number(entry: Entry) -> Numbers? { [try entry.number] }

// The stock orders that the journal has as this entry's.
fn numbers_of(entry: Entry) -> List<Int> {
  var numbers = List<Int>()
  if entry.number is some(own) { numbers.push(own) }
  if entry.closing is some(:settled(sources, _)) { numbers.extend(sources) }
  numbers
}

fn check_numbers(entries: Entries, order: Order, numbers: [Int]) {
  (our_tag, wanted) = (order.tag(), Set.of(numbers))
  for tag, other in entries {
    if tag != our_tag and numbers_of(other).first_where(held => wanted.has(held)) is some(number) {
      fail Unusable { number, why: "belongs to order {other.order.id}" }
    }
  }
}

fn check_sheet(entries: Entries, order: Order, number: Int, sheet: Sheet) {
  if sheet.customer != order.customer {
    fail Unusable { number, why: "is for {sheet.customer}, and not for {order.customer}" }
  }

  if sheet.reference != order.tag() and entries.get(sheet.reference) is some(other) {
    fail Unusable { number, why: "has the tag of order {other.order.id}" }
  }

  if sheet.status is :open {
    fail Unusable { number, why: "hasn't been released or canceled" }
  }
}

// Returns the lines of those stock orders that are released.
fn read_lines(edit session: Session, entries: Entries, order: Order, numbers: [Int]) -> List<Line> {
  var lines = List<Line>()
  for number in numbers {
    sheet = session.look(number) else fail Unusable { number, why: "doesn't exist" }
    check_sheet(entries, order, number, sheet)
    if sheet.status is :released { lines.extend(sheet.lines) }
  }

  lines
}

fn units_sent(lines: [Line], product: Str) -> Sent {
  lines.sum(line => if line.product == product { line.allocated * line.pack_size } else { 0 })
}

fn warn_of_extras(order: Order, lines: [Line]) {
  for line in lines {
    if order.items.any(item => item.product == line.product) { continue }
    Log.line(
      "keyonce: order {order.id} didn't ask for {system.unquoted_line(line.product)}, so a released line for it isn't counted"
    )
  }
}

// `from` has the stock orders to read, or is none for the entry's own.
pub fn settle(
  edit journal: Journal,
  edit entry: Entry,
  entries: Entries,
  take from: Numbers?,
  program: Program,
  turn: Turn,
  operator: Code,
) {
  wanted = from else own_number(entry)
  if entry.closing is some(:settled(sources, _)) and wanted == sources { return }
  if not entry.needs_clerk() { fail wrong_state(entry, "settled") }
  numbers = wanted else fail NoNumber { id: entry.order.id }
  check_numbers(entries, entry.order, numbers)

  var session = Session.sign_on(program, turn, operator)
  lines = read_lines(edit session, entries, entry.order, numbers) catch e {
    session.sign_off()
    fail e
  }

  session.sign_off()

  // The warnings come first, since a command that's repeated after a cut may not read the lines
  // again.
  warn_of_extras(entry.order, lines)
  sent = entry.order.items.map(item => units_sent(lines, item.product))
  journal.record(edit entry, :close(:settled(numbers, sent)))
}
