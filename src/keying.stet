// Keys orders. A new order and one that a power cut interrupted take the same path: search for the
// tag, enter the order if it's absent, compare it with the journal, and add what's missing.
import ./access { Access }
import ./dialogue { Session }
import ./journal { Entries, Journal }
import ./orders { Code, Item, Order }
import ./progress { Answer, Entry }
import ./recovery { compare, final_status, plan }
import ./screen { Trouble }
import ./turn { Turn }

// The first try may have gone in, and had its tag overwritten by a clerk. No search can see that.
fn warn_of_reentry(order: Order) {
  Log.line(
    "keyonce: order {order.id} for {order.customer} is being entered again, since an earlier run began it and its tag can't be found. Check that it isn't there under another reference."
  )
}

// Returns the order's number, or none if it has been left for a clerk.
fn find_or_enter(edit session: Session, edit journal: Journal, edit entry: Entry) -> Int? {
  // An order is entered at most once, only when a search for its tag has just found nothing, and
  // only when the journal says that it's being entered and has never seen it go in.
  claim Session.create.calls.size <= 1
  claim before Session.create(_, customer, reference) {
    customer == (old entry).order.customer
      and reference == (old entry).order.tag()
      and (old entry).stage is :waiting | :begun
      and last Session.search(tag: reference) returned []
      and Journal.record(step: :begin) returned _
  }

  // If an earlier run may have entered it, a warning comes between the search and entering it.
  claim before Session.create(_, _, _) {
    (old entry).stage is :waiting or after Session.search(_, _) returned _ { Log.line called }
  }

  // A cut may blank that warning, so the journal has it as entered again first.
  claim before Session.create(_, _, _) {
    last Journal.record(_, journaled, _) returned _
      and journaled.order == (old entry).order
      and journaled.is_entered_again == ((old entry).stage is :begun)
  }

  // Nothing counts as supplied or shorted here.
  claim before Journal.record(_, _, step) { step is :begin | :open(_) | :leave(_) }

  // Before any line is added, the journal says that the order went in.
  claim if succeeds and result is not none { entry.stage is not :waiting | :begun }

  tag = entry.order.tag()
  number = match plan(entry, session.search(tag)) {
    :resume(found) => found
    :leave(reason) => {
      journal.record(edit entry, :leave(reason))
      return none
    }
    :enter => {
      journal.record(edit entry, :begin)
      if entry.is_entered_again { warn_of_reentry(entry.order) }
      session.create(entry.order.customer, tag) else {
        journal.record(edit entry, :leave(:unknown_customer))
        return none
      }
    }
  }

  if entry.stage is :begun { journal.record(edit entry, :open(number)) }
  number
}

// Returns none if the stock program saved some other line than the one that was confirmed.
fn key_item(edit session: Session, item: Item) -> Answer? {
  // An item gets at most one line, of as many whole packs as it fills.
  claim Session.add_line.calls.size <= 1
  claim before Session.add_line(_, product, pack_size, packs) {
    product == item.product and packs * pack_size <= item.units < (packs + 1) * pack_size
  }

  // The answer says what happened. Once a line has gone in, it's that line or nothing.
  claim if succeeds {
    match result {
      some(:keyed(line)) => last Session.add_line returned saved and saved == line
      some(:under_one_pack) => Session.add_line never called
        and last Session.pack_size(_, asked) returned some(size)
        and asked == item.product
        and item.units < size
      some(:unknown_product) => Session.add_line never called
        and last Session.pack_size(product: item.product) returned none
      none => last Session.add_line returned saved and not saved.is_for(item)
    }
  }

  pack_size = session.pack_size(item.product) else return :unknown_product
  if item.units < pack_size { return :under_one_pack }
  line = session.add_line(item.product, pack_size, item.units / pack_size)
  if line.is_for(item) { :keyed(line) } else { none }
}

spec fn is_ours(order: Order, number: Int, operator: Code) -> Bool {
  last Session.open(number: number) returned sheet
    and sheet.changed_by == operator
    and sheet.status is :open
    and sheet.customer == order.customer
    and sheet.reference == order.tag()
}

spec fn was_just_keyed(entry: Entry, answer: Answer) -> Bool {
  last key_item(_, item) returned some(keyed) and keyed == answer and entry.next_item() == item
}

spec fn was_found_keyed(entry: Entry, answer: Answer) -> Bool {
  answer is :keyed(line)
    and last Session.open returned sheet
    and sheet.lines == entry.lines() + [line]
}

spec fn was_just_concluded(entry: Entry) -> Bool {
  last Session.conclude(_, _, status) returned _
    and status == final_status(entry)
    and entry.next_item() is none
}

spec fn was_found_concluded(entry: Entry) -> Bool {
  last Session.open returned sheet
    and sheet.status == final_status(entry)
    and sheet.lines == entry.lines()
}

// Opens the order, and takes it to its end. The comparison stays true meanwhile, since it's locked.
fn complete(
  edit session: Session,
  edit journal: Journal,
  edit entry: Entry,
  number: Int,
  operator: Code,
) {
  // Nothing is changed unless the order, as it was just shown, is the driver's own and still open.
  claim before Session.add_line(_, _, _, _) { is_ours((old entry).order, number, operator) }
  claim before Session.conclude(_, concluded, _) {
    concluded == number and is_ours((old entry).order, number, operator)
  }

  // No line is added for a product that the order already has.
  claim before Session.add_line(_, added, _, _) { Session.add_line(product: added) never called }
  claim before Session.add_line(_, product, _, _) {
    last Session.open returned sheet and every line in sheet.lines { line.product != product }
  }

  // Every line is for one of this order's items, and is no more than was ordered.
  claim before Session.add_line(_, product, pack_size, packs) {
    any item in (old entry).order.items {
      item.product == product and packs * pack_size <= item.units
    }
  }

  // An order isn't released or canceled if a wrong line went in.
  claim before Session.conclude(_, _, _) { key_item never returned none }

  // The journal only says what the stock program has shown.
  claim before Journal.record(_, journaled, step) {
    match step {
      :answer(answer) => was_just_keyed(journaled, answer) or was_found_keyed(journaled, answer)
      :finish => was_just_concluded(journaled) or was_found_concluded(journaled)
      :leave(_) => true
      :begin | :open(_) | :retry | :close(_) | :reopen => false
    }
  }

  match compare(entry, session.open(number), operator) {
    :altered(reason) => return journal.record(edit entry, :leave(reason))
    :already_concluded => return journal.record(edit entry, :finish)
    :one_more_line(line) => journal.record(edit entry, :answer(:keyed(line)))
    :as_journaled => {}
  }

  while entry.next_item() is some(item) {
    invariant entry.order == (old entry).order
    invariant every later in entry.answers.size..(old entry).order.items.size {
      Session.add_line(product: (old entry).order.items[later].product) never called
    }

    answer = key_item(edit session, item) else return journal.record(edit entry, :leave(:different))
    journal.record(edit entry, :answer(answer))
  }

  session.conclude(number, final_status(entry))
  journal.record(edit entry, :finish)
}

fn key_order(edit session: Session, edit journal: Journal, edit entry: Entry, operator: Code) {
  claim if succeeds { entry.has_ended() }
  claim entry.order == (old entry).order

  number = find_or_enter(edit session, edit journal, edit entry) else return
  complete(edit session, edit journal, edit entry, number, operator)
  session.close()
}

// Tries once to end each order that's pending, oldest first. After trouble with one, it starts
// the stock program again for the next, and only stops if it can't sign on.
pub fn key_all(edit journal: Journal, edit entries: Entries, access: Access, turn: Turn) {
  // An order that's finished, or left for a clerk, is never touched again.
  claim before key_order(_, _, entry, _) { not entry.has_ended() }

  // The name that marks an order as the driver's own is the one that it signs on with.
  claim before Session.sign_on(given, _) { given.operator == access.operator }
  claim before complete(_, _, _, _, name) { name == access.operator }

  // No order is dropped or rewritten.
  claim every tag, entry in old entries {
    entries.get(tag) is some(now) and now.order == entry.order
  }

  // An order only stays pending if there was trouble, which is logged.
  claim if succeeds and Trouble.warn never called {
    every _, entry in entries { entry.has_ended() }
  }

  var signed_on: Session? = none
  for _, edit entry in entries {
    if entry.has_ended() { continue }
    var session = signed_on.take()
      else (Session.sign_on(access, turn) catch trouble { return trouble.warn("can't sign on") })

    key_order(edit session, edit journal, edit entry, access.operator) catch Trouble(trouble) {
      trouble.warn("order {entry.order.id}")
      session.sign_off()
      continue
    }

    signed_on = session
  }

  if take signed_on is some(session) { session.sign_off() }
}
