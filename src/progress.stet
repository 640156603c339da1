// How far an order has got, and what that means for each of its units.
import json { Json }
import ./orders { Item, Order, Units }
import ./stock { Line }

// Why a whole order is left for a clerk.
pub table Reason   | description: Str {
  edited           | "someone else has edited the order"
  different        | "the order isn't as it was keyed"
  vanished         | "the order went in, but its tag can't be found now"
  several          | "several orders have its tag"
  keyed_elsewhere  | "an order has its tag, but wasn't keyed with this journal"
  unknown_customer | "no such customer"
  handed_over      | "handed over"
}

// What came of one item.
pub type Answer = keyed(Line) | under_one_pack | unknown_product

// An order is `begun` from just before it's first typed, and `opened` once its number is known.
pub type Stage = waiting | begun | opened | finished | left(Reason)

// The numbers of some stock orders, ascending, so that none is counted twice.
pub type Numbers = List<Int> where it.size > 0 and every at in 1..it.size { it[at - 1] < it[at] }

// The units of a product that really went out, which may be more than were ordered.
pub type Sent = Int where it >= 0

// What came of the rows that were left for a clerk. `sent` has a count for each of the order's
// items.
pub type Closing = written_off | settled(numbers: Numbers, sent: List<Sent>)

// One change to an order, as the journal has it.
pub type Step =
  // The order is about to be typed in. A second `begin` means that it's being entered again, since
  // a search didn't find the first try. The journal has no other record of that.
  | begin
  | open(number: Int)  // The order went in, and has this number.
  | answer(Answer)     // This is what came of its next item.
  | finish             // It has been released, or canceled.
  | leave(Reason)      // All of it is left for a clerk.
  | retry              // It starts again as a new order.
  | close(Closing)     // A clerk has said what came of its clerk rows.
  | reopen             // That closing is taken back.

pub Step is Json

pub data OutOfTurn {}

// Items are keyed in order, so `answers` has one for each of the first few.
pub type Entry {
  pub readonly order: Order,
  pub readonly stage: Stage = :waiting,
  pub readonly number: Int? = none,
  pub readonly answers: List<Answer> = [],
  pub readonly is_entered_again: Bool = false,  // An earlier try may have gone in too.
  pub readonly closing: Closing? = none,
  pub readonly was_closed: Bool = false,  // It stays true once the order is reopened.
  pub readonly is_listed: Bool = false,   // A run has printed how the order ended.
}
  // The answers are for the order's own items, and its stage agrees with them and with its number.
  claim @answers.size <= @order.items.size
  claim every at in 0..@answers.size { @answers[at].is_for(@order.items[at]) }
  claim if @stage is :waiting | :begun { @number is none and @answers.is_empty() }
  claim if @stage is :opened | :finished or not @answers.is_empty() { @number is not none }
  claim if @stage is :finished { @answers.size == @order.items.size }

  // An order that's new, or that may be retried as new, has no mark of a second entry.
  claim if @stage is :waiting | :left(:unknown_customer) { not @is_entered_again }

  // Only an order that has ended is listed or closed, and a closing is for its clerk rows.
  claim if @is_listed or @closing is not none { @stage is :finished | :left(_) }
  claim if @closing is not none { @stage is :left(_) or @answers.has(:unknown_product) }
  claim if @closing is some(closing) { closing.is_for(@order) }
  claim if @closing is not none { @was_closed }

pub data Tally { supplied: Int = 0, shorted: Int = 0, unresolved: Int = 0 }

fn Answer.is_for(self, item: Item) -> Bool {
  if self is :keyed(line) { line.is_for(item) } else { true }
}

fn Closing.is_for(self, order: Order) -> Bool {
  if self is :settled(_, sent) { sent.size == order.items.size } else { true }
}

// These words go both in a row's note, by `report.explanation`, and in a refusal, by
// `clerk.state_of`. Each adds its own way of saying that the order is pending or left for a clerk.
pub fn Stage.description(self) -> Str {
  match self {
    :waiting => "not keyed yet"
    :begun | :opened => "may be partly keyed"
    :finished => "finished"
    :left(reason) => reason.description
  }
}

pub fn Closing.description(self) -> Text {
  match self {
    :written_off => "written off"
    :settled(numbers, _) => "settled from {numbers.map(number => "{number}").join(",")}"
  }
}

pub fn Entry.new(take order: Order) -> Entry { Entry { order } }

// `key` doesn't look at an order that has ended.
pub fn Entry.has_ended(self) -> Bool { @stage is :finished | :left(_) }

pub fn Entry.needs_clerk(self) -> Bool {
  // It's true whenever there are unresolved units that no run of `key` will resolve.
  claim if not @order.items.is_empty() {
    result == (@has_ended() and any at in 0..@order.items.size { @tally(at).unresolved > 0 })
  }

  @closing is none
    and (@stage is :left(_) or (@stage is :finished and @answers.has(:unknown_product)))
}

// Whether the item at this position was left for a clerk, even if it has since been closed.
pub fn Entry.is_clerk_row(self, at: Size) -> Bool {
  require at < @order.items.size

  @stage is :left(_) or (@stage is :finished and @answers[at] is :unknown_product)
}

// Whether the order is left for nothing but its unknown customer, and was never seen to go in.
pub fn Entry.awaits_customer(self) -> Bool {
  @stage is :left(:unknown_customer) and @number is none and @closing is none
}

pub fn Entry.next_item(self) -> Item? { @order.items.get(@answers.size) }

// The lines that are known to have gone in.
pub fn Entry.lines(self) -> List<Line> {
  @answers.filter_map(answer => if answer is :keyed(line) { line } else { none })
}

// An order is entered again from when it's begun a second time, until it's left for its customer.
spec fn is_entered_again_after(entry: Entry, step: Step) -> Bool {
  step is not :leave(:unknown_customer)
    and (entry.is_entered_again or (step is :begin and entry.stage is :begun))
}

fn Entry.start_again(edit self) {
  if not @awaits_customer() { fail OutOfTurn {} }
  (@stage, @is_listed) = (:waiting, false)
}

// Fails, and changes nothing, if the step can't come next.
pub fn Entry.apply(edit self, step: Step) {
  // No step changes what was ordered, and each is news that no run has listed yet.
  claim @order == old @order
  claim if succeeds { not @is_listed }
  claim if fails { self == old self }

  // Keying: an order only ends by being finished or left, and then takes only a clerk's steps.
  claim if (old self).has_ended() and step is not :retry | :close(_) | :reopen { fails }
  claim if succeeds and step is not :close(_) | :reopen {
    (@stage is :finished) == (step is :finish)
      and (@stage is :left(_)) == (step is :leave(_))
      and @closing is none
  }

  // Its answers are only ever added to, one at a time.
  claim if succeeds and step is :answer(answer) {
    @answers == old @answers + [answer]
  } else {
    @answers == old @answers
  }

  // A second `begin` marks it as entered again, and only an unknown customer clears the mark.
  claim if succeeds { @is_entered_again == is_entered_again_after(old self, step) }

  // Closing: only a clerk's rows can be closed. That changes nothing else, and lasts until they're
  // reopened.
  claim if (old self).closing is not none and step is not :reopen { fails }
  claim if succeeds and step is :close(closing) {
    (old self).needs_clerk()
      and @closing == closing
      and @stage == old @stage
      and @number == old @number
  }

  // Reopening: any closed order can be reopened, which takes away its closing and nothing else.
  claim if step is :reopen { succeeds == ((old self).closing is not none) }
  claim if succeeds and step is :reopen {
    self == Entry { ..old self, closing: none, is_listed: false }
  }

  // It's then back with the clerk. Nothing counts of what closed it, and its other rows stand.
  claim if succeeds and step is :reopen {
    @needs_clerk() and every at, item in @order.items {
      @tally(at)
        == if @is_clerk_row(at) { Tally { unresolved: item.units } } else { (old self).tally(at) }
    }
  }

  // Retrying: this is the only way back to a stage in which an order may be entered. It's for one
  // that was left for its customer and never seen to go in, which is then just as a new one is.
  claim if (old self).stage is not :waiting | :begun and @stage is :waiting | :begun {
    step is :retry and (old self).stage is :left(:unknown_customer) and (old self).number is none
  }

  claim if succeeds and step is :retry { self == Entry(@order) }

  // Goods may have gone out by hand for an order that was ever closed, so that's never forgotten,
  // and not even a retry makes the order pending again.
  claim @was_closed == (old @was_closed or (succeeds and step is :close(_)))
  claim if old @was_closed and (old self).has_ended() { @has_ended() }

  match step {
    :begin if @stage is :waiting => @stage = :begun
    :begin if @stage is :begun => @is_entered_again = true
    :open(number) if @stage is :begun => (@stage, @number) = (:opened, number)
    :answer(answer) if @stage is :opened and @next_item() is some(item) and answer.is_for(item) =>
      @answers.push(answer)
    :finish if @stage is :opened and @next_item() is none => @stage = :finished
    :leave(reason) if not @has_ended() => {
      @stage = :left(reason)
      if reason is :unknown_customer { @is_entered_again = false }
    }
    :retry if not @was_closed => @start_again()
    :close(closing) if @needs_clerk() and closing.is_for(@order) =>
      (@closing, @was_closed, @is_listed) = (closing, true, false)
    :reopen if @closing is not none => (@closing, @is_listed) = (none, false)
    else => fail OutOfTurn {}
  }
}

// Takes a step that's read back from the journal. It differs from `apply` in just one way: a retry
// stands even if the order was once closed, since an older build allowed that.
pub fn Entry.read_back(edit self, step: Step) {
  // A restart forgets neither that an order was closed, nor that it was entered again.
  claim if old @was_closed { @was_closed }
  claim if succeeds { @is_entered_again == is_entered_again_after(old self, step) }

  // Even an older build's retry is only for an order that was waiting for its customer.
  claim if (old self).has_ended() and not @has_ended() {
    step is :retry
      and (old self).stage is :left(:unknown_customer)
      and (old self).number is none
      and (old self).closing is none
  }

  if step is :retry { @start_again() } else { @apply(step) }
}

pub fn Entry.mark_listed(edit self) {
  if not @has_ended() { fail OutOfTurn {} }
  @is_listed = true
}

// Accounts for the units of the order's item at this position.
pub fn Entry.tally(self, at: Size) -> Tally {
  require at < @order.items.size
  claim result.supplied + result.shorted + result.unresolved == @order.items[at].units
  claim result.supplied >= 0 and result.shorted >= 0 and result.unresolved >= 0

  // Nothing counts as supplied but the packs that the stock program allocated to a finished order,
  // or what was sent for a clerk's row, up to the units ordered.
  claim result.supplied
    == if @stage is :finished and @answers[at] is :keyed(line) {
      line.allocated * line.pack_size
    } else if @stage is :left(_) or @answers.get(at) is some(:unknown_product) {
      if @closing is some(:settled(_, sent)) { min(sent[at], @order.items[at].units) } else { 0 }
    } else {
      0
    }

  claim (result.unresolved == 0)
    == (@closing is not none or (@stage is :finished and @answers[at] is not :unknown_product))

  units = @order.items[at].units
  if @closing is some(closing) and @is_clerk_row(at) {
    return match closing {
      :written_off => Tally { shorted: units }
      :settled(_, sent) => {
        supplied = min(sent[at], units)
        Tally { supplied, shorted: units - supplied }
      }
    }
  }

  if @stage is not :finished { return Tally { unresolved: units } }
  match @answers[at] {
    :keyed(line) => {
      supplied = line.allocated * line.pack_size
      Tally { supplied, shorted: units - supplied }
    }
    :under_one_pack => Tally { shorted: units }
    :unknown_product => Tally { unresolved: units }
  }
}
