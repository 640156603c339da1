// Keys orders. A new order and one that a power cut interrupted take the same path: search for the
// tag, enter the order if it's absent, compare it with the journal, and add what's missing.
import io
import system
import ./dialogue { Session }
import ./journal { Entries, Journal }
import ./orders { Code, Item }
import ./progress { Answer, Entry }
import ./recovery { compare, final_status, plan }
import ./screen { Program, Trouble }

// Returns the order's number, or none if it has been left for a clerk.
fn find_or_enter(edit session: Session, edit journal: Journal, edit entry: Entry) -> Int? {
  tag = entry.order.tag()
  number = match plan(entry, session.search(tag)) {
    :resume(found) => found
    :leave(reason) => {
      journal.record(edit entry, :leave(reason))
      return none
    }
    :enter => {
      journal.record(edit entry, :begin)
      session.create(entry.order.customer, tag) else {
        journal.record(edit entry, :leave(:unknown_customer))
        return none
      }
    }
  }

  if entry.stage is :begun { journal.record(edit entry, :open(number)) }
  number
}

// Returns none if the stock program saved some other line than the one that was confirmed.
fn key_item(edit session: Session, item: Item) -> Answer? {
  pack_size = session.pack_size(item.product) else return :unknown_product
  if item.units < pack_size { return :under_one_pack }
  line = session.add_line(item.product, pack_size, item.units / pack_size)
  if line.is_for(item) { :keyed(line) } else { none }
}

// Opens the order, and settles it. The comparison stays true meanwhile, since it's locked.
fn complete(
  edit session: Session,
  edit journal: Journal,
  edit entry: Entry,
  number: Int,
  operator: Code,
) {
  match compare(entry, session.open(number), operator) {
    :altered(reason) => return journal.record(edit entry, :leave(reason))
    :already_concluded => return journal.record(edit entry, :finish)
    :one_more_line(line) => journal.record(edit entry, :answer(:keyed(line)))
    :as_journaled => {}
  }

  while entry.next_item() is some(item) {
    answer = key_item(edit session, item) else return journal.record(edit entry, :leave(:different))
    journal.record(edit entry, :answer(answer))
  }

  session.conclude(number, final_status(entry))
  journal.record(edit entry, :finish)
}

fn key_order(edit session: Session, edit journal: Journal, edit entry: Entry, operator: Code) {
  number = find_or_enter(edit session, edit journal, edit entry) else return
  complete(edit session, edit journal, edit entry, number, operator)
  session.close()
}

fn warn(subject: Str, trouble: Trouble) {
  Log.line("keyonce: {system.unquoted_line(subject)}: {system.unquoted_line(trouble.why)}")
}

// Tries once to settle each order that isn't yet, oldest first. After trouble with one, it starts
// the stock program again for the next, and only stops if it can't sign on.
pub fn key_all(
  edit journal: Journal,
  edit entries: Entries,
  program: Program,
  lock: io.File,
  operator: Code,
) {
  var signed_on: Session? = none
  for _, edit entry in entries {
    if entry.is_settled() { continue }
    var session = signed_on.take() else (Session.sign_on(program, lock, operator) catch trouble {
      return warn("can't sign on", trouble)
    })

    key_order(edit session, edit journal, edit entry, operator) catch Trouble(trouble) {
      warn("order {entry.order.id}", trouble)
      session.sign_off()
      continue
    }

    signed_on = session
  }

  if take signed_on is some(session) { session.sign_off() }
}
