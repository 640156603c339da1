import ./samples { beans, entry_after, order, rice, steps }

// The plan for the sample order, after this many of its steps.
fn plan_after(taken: Size, found: [Int]) -> Plan { plan(entry_after(steps()[..taken]), found) }

test plan_after {
  0, []           => :enter
  1, []           => :enter
  2, []           => :leave(:vanished)
  0, [1001]       => :leave(:keyed_elsewhere)
  1, [1001]       => :resume(1001)
  2, [1001]       => :resume(1001)
  2, [1002]       => :leave(:different)
  1, [1001, 1002] => :leave(:several)
  2, [1001, 1002] => :leave(:several)
}

fn sheet(status: Status, lines: [Line]) -> Sheet {
  Sheet { status, customer: "C1", reference: order().tag(), changed_by: "ROBOT", lines: copy lines }
}

// Compares a sheet with the sample order, when this many of its lines are in the journal.
fn compare_after(journaled: Size, status: Status, lines: [Line]) -> Comparison {
  compare(entry_after(steps()[..2 + journaled]), sheet(status, lines), "ROBOT")
}

test compare_after {
  0, :open, []                        => :as_journaled
  0, :open, [beans()]                 => :one_more_line(beans())
  1, :open, [beans(), rice()]         => :one_more_line(rice())
  2, :open, [beans(), rice()]         => :as_journaled
  2, :released, [beans(), rice()]     => :already_concluded
  0, :open, [rice()]                  => :altered(:different)
  0, :open, [beans(), rice()]         => :altered(:different)
  1, :open, []                        => :altered(:different)
  1, :open, [beans(), beans()]        => :altered(:different)
  1, :released, [beans()]             => :altered(:different)
  1, :released, [beans(), rice()]     => :altered(:different)
  2, :open, [beans(), rice(), rice()] => :altered(:different)
  2, :canceled, [beans(), rice()]     => :altered(:different)
}

test "a doubtful line is recognized whatever its pack size, and whatever was in stock" {
  (pack_size, packs) = each((12, 2), (6, 5), (30, 1))
  line = Line { product: "BEANS", pack_size, packs, allocated: each(0, packs) }
  expect compare_after(0, :open, [line]) == :one_more_line(line)
  expect compare_after(0, :open, [Line { ..line, packs: packs + 1 }]) == :altered(:different)
}

test "an order with the right lines is still left if anything else has changed" {
  (entry, intact) = (entry_after(steps()[..3]), sheet(:open, [beans()]))
  expect compare(entry, Sheet { ..intact, changed_by: "ANN" }, "ROBOT") == :altered(:edited)

  changed = each(Sheet { ..intact, customer: "C2" }, Sheet { ..intact, reference: "PHONED" })
  expect compare(entry, changed, "ROBOT") == :altered(:different)
}
