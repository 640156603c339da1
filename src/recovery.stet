// Decides what to do with an order, from what the journal says and what the stock program shows.
import ./progress { Entry, Reason }
import ./stock { Line, Sheet, Status }

pub type Plan = enter | resume(number: Int) | leave(Reason)

// `found` has the numbers of the orders that a successful search for the entry's tag listed.
pub fn plan(entry: Entry, found: [Int]) -> Plan {
  // An order is entered exactly when it's absent and has never been seen to go in.
  claim (result is :enter) == (found.is_empty() and entry.stage is not :opened)
  claim if result is :resume(number) {
    found == [number]
      and entry.stage is not :waiting
      and (entry.stage is :begun or entry.number == number)
  }

  match found {
    [] => if entry.stage is :opened { :leave(:vanished) } else { :enter }
    [number] if entry.stage is :begun or entry.number == number => :resume(number)
    [_] => if entry.stage is :opened { :leave(:different) } else { :leave(:keyed_elsewhere) }
    else => :leave(:several)
  }
}

pub type Comparison =
  | as_journaled
  | one_more_line(Line)  // It went in, but its confirmation never reached the journal.
  | already_concluded    // The same, of the order's release or cancellation.
  | altered(Reason)

// An order in which nothing could be keyed is canceled, so as not to send out an empty one.
pub fn final_status(entry: Entry) -> Status {
  claim result
    == if entry.answers.any(answer => answer is :keyed(_)) { :released } else { :canceled }

  if entry.lines().is_empty() { :canceled } else { :released }
}

// The journal is written after every change, so an order that only the driver has touched is at
// most one change ahead of it. Checking that also catches most edits under the driver's own name.
pub fn compare(entry: Entry, sheet: Sheet, operator: Str) -> Comparison {
  claim if result is not :altered(_) {
    sheet.changed_by == operator
      and sheet.customer == entry.order.customer
      and sheet.reference == entry.order.tag()
  }

  claim match result {
    :as_journaled => sheet.status is :open and sheet.lines == entry.lines()
    :one_more_line(line) => sheet.status is :open
      and sheet.lines == entry.lines() + [line]
      and entry.next_item() is some(item)
      and line.is_for(item)
    :already_concluded => sheet.status == final_status(entry)
      and sheet.lines == entry.lines()
      and entry.next_item() is none
    :altered(_) => true
  }

  if sheet.changed_by != operator { return :altered(:edited) }
  journaled = entry.lines()
  if sheet.customer != entry.order.customer
      or sheet.reference != entry.order.tag()
      or sheet.lines.first_items(journaled.size) != journaled {
    return :altered(:different)
  }

  (is_open, next_item) = (sheet.status is :open, entry.next_item())
  match sheet.lines[journaled.size..] {
    [] if is_open => :as_journaled
    [] if next_item is none and sheet.status == final_status(entry) => :already_concluded
    [line] if is_open and next_item is some(item) and line.is_for(item) => :one_more_line(line)
    else => :altered(:different)
  }
}
