import ./samples { beans, entry_after, rice, steps }

test "a part pack and a stock shortage are both shorted" {
  entry = entry_after(steps())
  expect entry.tally(0) == Tally { supplied: 24, shorted: 6 }
  expect entry.tally(1) == Tally { supplied: 3, shorted: 2 }
}

test "less than a pack is shorted, and an unknown product is unresolved" {
  entry =
    entry_after([:begin, :open(1), :answer(:under_one_pack), :answer(:unknown_product), :finish])
  expect entry.tally(0) == Tally { shorted: 30 } and entry.tally(1) == Tally { unresolved: 5 }
}

test "all of an order is unresolved until it's finished, or if it's left for a clerk" {
  var entry = entry_after(steps()[..each(0..5)])
  if each(false, true) { entry.apply(:leave(:edited)) }
  expect entry.tally(0) == Tally { unresolved: 30 } and entry.tally(1) == Tally { unresolved: 5 }
}

test "no step can be skipped or taken again, apart from beginning" {
  (taken, next) = (each(0..=5), each(0..5))
  var entry = entry_after(steps()[..taken])
  if next == taken or (taken, next) == (1, 0) {
    expect entry.apply(steps()[next]) succeeds
  } else {
    expect entry.apply(steps()[next]) fails OutOfTurn {}
  }
}

test "a line has to be for the next item, in as many packs as it fills" {
  var entry = entry_after([:begin, :open(1)])
  line = each(rice(), Line { ..beans(), packs: 3 }, Line { ..beans(), pack_size: 6 })
  expect entry.apply(:answer(:keyed(line))) fails OutOfTurn {}
}

test "only an order that was left for its customer, and never went in, can be retried" {
  (taken, reason) = (each(0..5), each(Reason.all))
  var entry = entry_after(steps()[..taken] + [:leave(reason)])
  entry.mark_listed()
  if reason is :unknown_customer and taken < 2 {
    entry.apply(:retry)
    expect entry == entry_after([])
  } else {
    expect entry.apply(:retry) fails OutOfTurn {}
  }
}

test "a settled row is supplied up to the units ordered, and the other rows don't change" {
  settle = Step.close(:settled([1001], [36, 4]))
  whole = entry_after(steps()[..3] + [:leave(:edited), settle])
  expect whole.tally(0) == Tally { supplied: 30 }
    and whole.tally(1) == Tally { supplied: 4, shorted: 1 }

  first = each(Answer.keyed(beans()), :under_one_pack)
  finished = steps()[..2] + [:answer(first), :answer(:unknown_product), :finish]
  partly = entry_after(finished + [settle])
  expect partly.tally(0) == entry_after(finished).tally(0) and partly.tally(1) == whole.tally(1)
}

test "a closed order takes no other step until it's reopened" {
  closings: List<Step> = [:close(:written_off), :close(:settled([1001], [0, 0]))]
  var entry = entry_after([:begin, :leave(:unknown_customer), each(closings)])
  expect entry.apply(each(steps() + closings + [:retry, :leave(:handed_over)])) fails OutOfTurn {}
}

test "reopening puts an order back as it was, but for the fact that it was closed" {
  before = entry_after(
    each(steps()[..3] + [:leave(:edited)], steps()[..3] + [:answer(:unknown_product), :finish], [
      :begin,
      :leave(:unknown_customer),
    ])
  )

  var entry = copy before
  for closing in [Closing.settled([1001], [36, 4]), :written_off, :settled([1001], [0, 5])] {
    entry.apply(:close(closing))
    if each(false, true) { entry.mark_listed() }
    entry.apply(:reopen)
    expect entry == Entry { ..before, was_closed: true }
  }
}

test "only a closed order takes the step that reopens it" {
  var entry = entry_after(steps()[..each(0..=5)])
  if not entry.has_ended() and each(false, true) { entry.apply(:leave(:edited)) }
  expect entry.apply(:reopen) fails OutOfTurn {}
}

test "a settlement has to have a count for each item" {
  var entry = entry_after([:leave(:several)])
  expect entry.apply(:close(:settled([1001], [30]))) fails OutOfTurn {}
}
