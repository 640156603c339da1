// A plain model of the driver. It works on the stand-in's records, with no screens and no journal,
// and shares only the tags with the real one.
import ./orders { tag_for }
import ./stockroom/depot { Depot, Line, Order }

// An order is `unconfirmed` once it has been entered, and `gone_in` once the driver has learned its
// number. `done` keeps its lines as they were then.
type Fate = untried | unconfirmed | gone_in | done(List<Line>) | left | handed_over | no_customer

// An order that's written off is closed from no numbers.
data Closed { numbers: List<Int> = [], lines: List<Line> = [] }

type Job {
  id: Text,
  units: Map<Text, Int> = Map(),
  fate: Fate = :untried,
  number: Int? = none,
  closed: Closed? = none,
  was_reopened: Bool = false,
  is_entered_again: Bool = false,
}

pub type Model { jobs: Map<Text, Job> }

data Cut {}

pub fn Model.new() -> Model { Model { jobs: Map() } }

// The order mustn't have a row for the product yet.
pub fn Model.add_row(edit self, id: Str, product: Str, units: Int) {
  @jobs.get_or_insert(id, Job { id }).units[product] = units
}

fn Job.is_pending(self) -> Bool { @fate is :untried | :unconfirmed | :gone_in }

fn Job.key(edit self, edit depot: Depot, edit entered_again: List<Text>, saved: fn() fails Cut) {
  tag = tag_for(@id)
  if @fate is :untried | :unconfirmed
      and not depot.orders.any((_, order) => order.reference == tag) {
    if @fate is :unconfirmed {
      entered_again.push(@id)
      @is_entered_again = true
    }

    if not depot.customers.has("C100") {
      (@fate, @is_entered_again) = (:no_customer, false)
      return
    }

    @fate = :unconfirmed
    _ = depot.add_order(Order { customer: "C100", reference: tag, changed_by: "ROBOT" })
    saved()
  }

  tagged = depot.orders.keys().filter(number => depot.order(number).reference == tag)
  if tagged.size == 1 and @fate is :unconfirmed { @number = tagged[0] }
  if tagged.size != 1 or depot.order(tagged[0]).changed_by != "ROBOT" {
    @fate = :left
    return
  }

  number = tagged[0]
  @fate = :gone_in
  for code, units in @units {
    product = depot.products.get(code) else continue
    if units < product.pack_size or depot.order(number).lines.any(line => line.product == code) {
      continue
    }

    _ = depot.add_line(number, code, units / product.pack_size)
    saved()
  }

  lines = copy depot.order(number).lines
  if depot.order(number).status is :open {
    depot.set_status(number, if lines.is_empty() { :canceled } else { :released })
    saved()
  }

  @fate = :done(lines)
}

// One run, in which each start of the stock program dies after `cut` saves. Returns the ids of the
// orders that it enters again.
pub fn Model.run(edit self, edit depot: Depot, cut: Int?) -> List<Text> {
  if depot.is_index_damaged { return [] }
  var saves = 0, entered_again = List<Text>()
  for _, edit job in @jobs {
    if not job.is_pending() { continue }
    job.key(edit depot, edit entered_again, () => {
      saves += 1
      if saves == cut { fail Cut {} }
    }) catch Cut(_) {
      saves = 0
    }
  }

  entered_again
}

// The units that are ordered, supplied, shorted and unresolved.
fn Job.columns(self, depot: Depot, code: Str) -> [Int; 4] {
  units = @units.get(code) else 0
  lines = if @fate is :done(keyed) and depot.products.has(code) {
    keyed
  } else {
    @closed?.lines else return [units, 0, 0, units]
  }

  sent = lines.filter(line => line.product == code).sum(line => line.allocated * line.pack_size)
  given = if @closed is none { sent } else { min(sent, units) }
  [units, given, units - given, 0]
}

fn row(name: Str, columns: [Int]) -> Text { "{name} {columns.map(units => "{units}").join(" ")}" }

// A row such as "F1 A 9 6 3 0" or "F1 A 9 6 3 0 again" for each item, and then one such as
// "A 9 6 3 0" for each product.
pub fn Model.listing(self, depot: Depot) -> List<Text> {
  jobs = @jobs.values()
  var rows = List<Text>()
  for job in jobs {
    mark = if job.is_entered_again { " again" } else { "" }
    for code, _ in job.units {
      rows.push(row("{job.id} {code}", job.columns(depot, code)) + mark)
    }
  }

  for code in Set.of(jobs.flat_map(job => job.units.keys())).keys().sorted() {
    rows.push(row(code, List.filled_by(4, at => jobs.sum(job => job.columns(depot, code)[at]))))
  }

  rows
}

fn Job.has_clerk_rows(self, depot: Depot) -> Bool {
  not @is_pending() and @units.any((code, _) => @columns(depot, code)[3] > 0)
}

pub fn Model.exit_code(self, depot: Depot) -> Int {
  if @jobs.any((_, job) => job.is_pending()) { return 3 }
  if @jobs.any((_, job) => job.has_clerk_rows(depot)) { 1 } else { 0 }
}

// Each of a clerk's commands returns whether it succeeds.
pub fn Model.hand_over(edit self, id: Str) -> Bool {
  edit job = @jobs.get(id) else return false
  if job.is_pending() { job.fate = :handed_over }
  job.fate is :handed_over and job.closed is none
}

pub fn Model.retry(edit self, id: Str) -> Bool {
  edit job = @jobs.get(id) else return false
  if job.closed is not none or job.was_reopened { return false }
  if job.fate is :no_customer { job.fate = :untried }
  job.fate is :untried
}

pub fn Model.write_off(edit self, depot: Depot, id: Str) -> Bool {
  edit job = @jobs.get(id) else return false
  if job.has_clerk_rows(depot) { job.closed = Closed {} }
  job.closed == Closed {}
}

pub fn Model.reopen(edit self, depot: Depot, id: Str) -> Bool {
  edit job = @jobs.get(id) else return false
  if job.closed.take() is not none { job.was_reopened = true }
  job.has_clerk_rows(depot)
}

fn Job.owns(self, number: Int, order: Order) -> Bool {
  @number == number
    or (@closed is some(closed) and closed.numbers.has(number))
    or order.reference == tag_for(@id)
}

pub fn Model.settle(edit self, depot: Depot, id: Str, from: [Int]) -> Bool {
  others = @jobs.values().filter(other => other.id != id)
  edit job = @jobs.get(id) else return false
  var numbers = from.sorted()
  if numbers.is_empty() { numbers.push(job.number else return false) }
  if job.closed is some(closed) { return closed.numbers == numbers }
  if not job.has_clerk_rows(depot) or Set.of(numbers).size < numbers.size { return false }

  var lines = List<Line>()
  for number in numbers {
    order = depot.orders.get(number) else return false
    if order.status is :open or order.customer != "C100" { return false }
    if others.any(other => other.owns(number, order)) { return false }
    if order.status is :released { lines.extend(order.lines) }
  }

  job.closed = Closed { numbers, lines }
  true
}
