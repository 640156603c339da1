// Closes an order's clerk rows by reading what the stock program really sent.
import system
import ./access { Access }
import ./clerk { wrong_state }
import ./dialogue { Session }
import ./journal { Entries, Journal }
import ./orders { Code, Order }
import ./progress { Entry, Numbers, Sent }
import ./stock { Line, Sheet }
import ./turn { Turn }

pub data NoNumber { id: Code }

NoNumber is Shown {
  fn text(self) -> Text { "order {@id} has no number in the journal, so give --from" }
}

pub data Unusable { number: Int, why: Text }

Unusable is Shown {
  fn text(self) -> Text { "stock order {@number} {@why}" }
}

fn own_number(entry: Entry) -> Numbers? { [try entry.number] }

// The stock orders that the journal has as this entry's.
fn numbers_of(entry: Entry) -> List<Int> {
  var numbers = List<Int>()
  if entry.number is some(own) { numbers.push(own) }
  if entry.closing is some(:settled(sources, _)) { numbers.extend(sources) }
  numbers
}

spec fn is_anothers(entries: Entries, order: Order, number: Int) -> Bool {
  any tag, other in entries {
    tag != order.tag()
      and (other.number == number
        or (other.closing is some(:settled(sources, _)) and sources.has(number)))
  }
}

fn check_numbers(entries: Entries, order: Order, numbers: [Int]) {
  claim fails == any number in numbers { is_anothers(entries, order, number) }

  (our_tag, wanted) = (order.tag(), Set.of(numbers))
  for tag, other in entries {
    if tag != our_tag and numbers_of(other).first_where(held => wanted.has(held)) is some(number) {
      fail Unusable { number, why: "belongs to order {other.order.id}" }
    }
  }
}

fn check_sheet(entries: Entries, order: Order, number: Int, sheet: Sheet) {
  if sheet.customer != order.customer {
    fail Unusable { number, why: "is for {sheet.customer}, and not for {order.customer}" }
  }

  if sheet.reference != order.tag() and entries.get(sheet.reference) is some(other) {
    fail Unusable { number, why: "has the tag of order {other.order.id}" }
  }

  if sheet.status is :open {
    fail Unusable { number, why: "hasn't been released or canceled" }
  }
}

spec fn was_shown(number: Int, sheet: Sheet) -> Bool {
  any Session.look(_, asked) returned some(shown) { asked == number and shown == sheet }
}

spec fn may_count(entries: Entries, order: Order, sheet: Sheet) -> Bool {
  sheet.status is :released | :canceled
    and sheet.customer == order.customer
    and every tag, _ in entries { tag == order.tag() or sheet.reference != tag }
}

fn read_sheets(
  edit session: Session,
  entries: Entries,
  order: Order,
  numbers: [Int],
) -> List<Sheet> {
  // Each is the stock order with that number, and is concluded, for this customer and without
  // another order's tag.
  claim if succeeds {
    result.size == numbers.size and every at, sheet in result {
      was_shown(numbers[at], sheet) and may_count(entries, order, sheet)
    }
  }

  var sheets = List<Sheet>()
  for number in numbers {
    sheet = session.look(number) else fail Unusable { number, why: "doesn't exist" }
    check_sheet(entries, order, number, sheet)
    sheets.push(sheet)
  }

  sheets
}

fn released_lines(sheet: Sheet) -> [Line] {
  if sheet.status is :released { sheet.lines } else { [] }
}

spec fn allocated_in(sheets: [Sheet], product: Str) -> Int {
  sheets.sum(sheet => {
    if sheet.status is :released {
      sheet.lines.sum(line => if line.product == product {
        line.allocated * line.pack_size
      } else {
        0
      })
    } else {
      0
    }
  })
}

fn units_sent(sheets: [Sheet], product: Str) -> Sent {
  claim result == allocated_in(sheets, product)

  var units: Sent = 0
  for sheet in sheets {
    for line in released_lines(sheet) {
      if line.product == product { units += line.allocated * line.pack_size }
    }
  }

  units
}

fn warn_of_extras(order: Order, sheet: Sheet) {
  for line in released_lines(sheet) {
    if order.items.any(item => item.product == line.product) { continue }
    Log.line(
      "keyonce: order {order.id} didn't ask for {system.unquoted_line(line.product)}, so a released line for it isn't counted"
    )
  }
}

// `from` has the stock orders to read, or is none for the entry's own.
pub fn settle(
  edit journal: Journal,
  edit entry: Entry,
  entries: Entries,
  take from: Numbers?,
  access: Access,
  turn: Turn,
) {
  // A change is one record, so it can't be half made, and neither a refusal nor trouble makes one.
  claim Journal.record.calls.size <= 1
  claim if fails { Journal.record never returned _ }
  claim if succeeds { entry.closing is some(:settled(_, _)) }
  claim if succeeds { entry == old entry or Journal.record returned _ }
  claim if (old entry).closing is not none { Session.sign_on never called }

  // It counts just what was allocated in the released orders among those that were asked for, and
  // none of them is another order's.
  claim before Journal.record(_, _, step) {
    order = (old entry).order
    step is :close(:settled(numbers, sent))
      and (from == numbers or (from is none and numbers is [own] and (old entry).number == own))
      and (every number in numbers { not is_anothers(entries, order, number) })
      and last read_sheets(_, known, read_for, asked) returned sheets
      and identical(known, entries)
      and read_for == order
      and asked == numbers
      and sent.size == order.items.size
      and every at, item in order.items { sent[at] == allocated_in(sheets, item.product) }
  }

  wanted = from else own_number(entry)
  if entry.closing is some(:settled(sources, _)) and wanted == sources { return }
  if not entry.needs_clerk() { fail wrong_state(entry, "settled") }
  numbers = wanted else fail NoNumber { id: entry.order.id }
  check_numbers(entries, entry.order, numbers)

  var session = Session.sign_on(access, turn)
  sheets = read_sheets(edit session, entries, entry.order, numbers) catch e {
    session.sign_off()
    fail e
  }

  session.sign_off()

  // The warnings come first, since a command that's repeated after a cut may not read the lines
  // again.
  for sheet in sheets { warn_of_extras(entry.order, sheet) }
  sent = entry.order.items.map(item => units_sent(sheets, item.product))
  journal.record(edit entry, :close(:settled(numbers, sent)))
}
