// Drawn orders, cuts and clerks' work, compared with what a plain model makes of them.
import server/scenarios { power_loss, run_command, write_file }
import /src/model { Model }
import /src/orders
import /src/stockroom/depot { Product }
import ./support/examples { header }
import ./support/expectations { reentry_warning }
import ./support/listing { rows_in, totals_in, units_in }
import ./support/machine {
  by_hand, change_records, key_command, keyed, records, settle_command, with_depot,
}

with scenarios

// A small world, so that orders often want the same product, and stock often runs out.
type Small = Int where 1 <= it <= 9
type Goods = a | b | c  // The depot has no c.
type OrderId = f1 | f2 | f3
data Wanted { order: OrderId, goods: Goods, units: Small }
data Shelf { pack_size: Small, packs: Small }
type Rows = List<Wanted> where it.size <= 6
type Cuts = List<Small> where it.size <= 3

fn file_of(rows: [Wanted]) -> Text {
  header + rows.map(row => "{row.order},C100,{row.goods},{row.units}\n").join("")
}

// If the drawn rows have a repeat, their file has to be refused, and is then put right. The scene
// is given the rows that are left.
fn with_small_world(drawn: [Wanted], shelves: [Shelf], scene: fn([Wanted])) {
  var rows = List<Wanted>()
  for row in drawn {
    if not rows.any(kept => kept.order == row.order and kept.goods == row.goods) { rows.push(row) }
  }

  with_depot(file_of(drawn), () => {
    if rows.size < drawn.size {
      expect run_command(key_command).exit_code == 2 and keyed() == []
      write_file("orders.csv", file_of(rows))
    }

    change_records(
      (edit depot) => for at, shelf in shelves {
        depot.products[if at == 0 { "A" } else { "B" }] = Product {
          pack_size: shelf.pack_size,
          packs_in_stock: shelf.packs,
        }
      }
    )

    scene(rows)
  })
}

// What may happen between two runs. A clerk amends the oldest order, the second or the third.
type Amendment = look | add_a | add_b | delete_a | release | cancel | untag | retag
type Position = Int where 0 <= it <= 2
type Event = amend(Position, Amendment) | copy_tag(OrderId) | toggle_index
type Events = List<Event> where 1 <= it.size <= 2
type Saves = Int where 1 <= it <= 5
data Round { cut: Saves, then: Events }

table keys_for(amendment: Amendment) -> Text {
  :look     => "X"
  :add_a    => "A A 1 Y X"
  :add_b    => "A B 2 Y X"
  :delete_a => "D A Y X"
  :release  => "R Y X"
  :cancel   => "C Y X"
  :untag    => "T PHONED X"
  :retag    => "T {orders.tag_for("F1")} X"
}

fn bring_about(event: Event) {
  match event {
    :amend(position, amendment) => {
      numbers = records().orders.keys()
      if numbers.is_empty() { return }
      by_hand("ann 3 {numbers[position % numbers.size]} {keys_for(amendment)} 9")
    }
    :copy_tag(id) => by_hand("ann 1 C100 {orders.tag_for(id.name.upper_ascii())} Y 9")
    :toggle_index =>
      change_records((edit depot) => depot.is_index_damaged = not depot.is_index_damaged)
  }
}

fn run_beside(edit model: Model, cut: Int?) {
  before = records()
  result = run_command(if cut is some(saves) { "{key_command} --cut {saves}" } else { key_command })
  power_loss()
  after = records()

  // Whatever the model says, a clerk's order is untouched, and no order or line goes in twice.
  for number, order in after.orders {
    if before.orders.get(number) is some(earlier) {
      expect earlier.changed_by == "ROBOT" or order == earlier
    } else {
      expect after.orders.count((_, other) => other.reference == order.reference) == 1
    }

    products = Set.of(order.lines.map(line => line.product))
    expect order.changed_by != "ROBOT" or products.size == order.lines.size
  }

  var expected = copy before
  entered_again = model.run(edit expected, cut)
  expect after == expected
  expect result.stderr.lines()
      .filter_map(line => if line.contains("entered again") { "{line}\n" } else { none })
    == entered_again.map(id => reentry_warning(id))
  expect units_in(result.stdout) == model.listing(expected)
  expect result.exit_code == model.exit_code(expected)
}

fn model_of(rows: [Wanted]) -> Model {
  var model = Model()
  for row in rows {
    model.add_row(row.order.name.upper_ascii(), row.goods.name.upper_ascii(), row.units)
  }

  model
}

fn check_against_model(drawn: [Wanted], shelves: [Shelf], rounds: [Round]) {
  with_small_world(drawn, shelves, rows => {
    var model = model_of(rows)
    for round in rounds {
      run_beside(edit model, round.cut)
      for event in round.then { bring_about(event) }
    }

    change_records((edit depot) => depot.is_index_damaged = false)
    run_beside(edit model, none)
    expect model.exit_code(records()) != 3
  })
}

// One of the clerk's commands. With no numbers, `settle` is given no --from.
type StockNumber = Int where 1001 <= it <= 1004
type StockNumbers = List<StockNumber> where it.size <= 2
type Errand = hand_over | retry | write_off | settle(StockNumbers) | reopen
data Day { round: Round, has_customer: Bool, releases_all: Bool, errands: [(OrderId, Errand); 6] }

fn run_errand(edit model: Model, id: Str, errand: Errand) {
  stock = records()
  (command, is_allowed) = match errand {
    :hand_over => ("hand-over {id} --journal j", model.hand_over(id))
    :retry => ("retry {id} --journal j", model.retry(id))
    :write_off => ("write-off {id} --journal j", model.write_off(stock, id))
    :reopen => ("reopen {id} --journal j", model.reopen(stock, id))
    :settle(numbers) => {
      from = numbers.map(number => "{number}").join(",")
      words = if numbers.is_empty() { "{id}" } else { "{id} --from {from}" }
      (settle_command(words), model.settle(stock, id, numbers.map(number => Int(number))))
    }
  }

  result = run_command(command)
  power_loss()
  expect records() == stock and result.exit_code == if is_allowed { 0 } else { 2 }
  expect units_in(run_command("report --journal j").stdout) == model.listing(stock)
}

fn check_days(drawn: [Wanted], shelves: [Shelf], days: [Day]) {
  with_small_world(drawn, shelves, rows => {
    var model = model_of(rows)
    for day in days {
      change_records((edit depot) => depot.customers = [
        if day.has_customer { "C100" } else { "C200" },
      ])
      run_beside(edit model, day.round.cut)
      for event in day.round.then { bring_about(event) }
      if day.releases_all {
        by_hand("ann 1 {records().customers[0]} PHONED Y 9")
        for number in records().orders.keys() { by_hand("ann 3 {number} A A 1 Y R Y X 9") }
      }

      for (id, errand) in day.errands { run_errand(edit model, id.name.upper_ascii(), errand) }
    }

    run_beside(edit model, none)
  })
}

test "after any cuts, the depot and the report agree with a plain model" (
  drawn: Rows,
  shelves: [Shelf; 2],
  cuts: Cuts,
) {
  with_small_world(drawn, shelves, rows => {
    for saves in cuts {
      _ = run_command("{key_command} --cut {saves}")
      power_loss()
    }

    result = run_command(key_command)
    expect result.exit_code == if rows.any(row => row.goods is :c) { 1 } else { 0 }
    (listed, totals) = (rows_in(result.stdout), totals_in(result.stdout))
    in_depot = records().orders.values()
    expect in_depot.size == OrderId.all.count(id => rows.any(row => row.order == id))
    expect in_depot.all(order => order.status is not :open)

    for goods in Goods.all {
      code = goods.name.upper_ascii()
      var ordered = 0, packs_wanted = 0
      for id in OrderId.all {
        units = rows.first_where(row => row.order == id and row.goods == goods)?.units else continue
        ordered += units
        shelf = shelves.get(Int(goods)) else continue
        packs_wanted += units / shelf.pack_size

        // Which order gets scarce stock depends on the cuts, so look at what this one was given.
        name = id.name.upper_ascii()
        tag = orders.tag_for(name)
        at = in_depot.find_where(order => order.reference == tag) else panic("it was keyed")
        lines = in_depot[at].lines.filter(line => line.product == code)
        expect lines.size <= 1 and lines.sum(line => Int(line.packs)) == units / shelf.pack_size
        given = lines.sum(line => line.allocated * line.pack_size)
        row = "{name} C100 {tag} {1001 + at} {code} {units} {given} {units - given} 0"
        expect listed.any(line => line.starts_with(row))
      }

      if ordered == 0 { continue }
      if shelves.get(Int(goods)) is some(shelf) {
        supplied = min(packs_wanted, shelf.packs) * shelf.pack_size
        expect totals.has("{code} {ordered} {supplied} {ordered - supplied} 0")
      } else {
        expect totals.has("{code} {ordered} 0 0 {ordered}")
      }
    }
  })
}

// The sizes are fixed, since a clerk would seldom meet a pending order in short lists.
test "with a clerk at work between the cuts, every run agrees with a plain model" (
  rows: [Wanted; 5],
  shelves: [Shelf; 2],
  rounds: [Round; 3],
) {
  check_against_model(rows, shelves, rounds)
}

// Drawn inputs may miss some of these.
test "each amendment, after each of an order's changes, agrees with the model" {
  rows = [
    Wanted { order: :f1, goods: :a, units: 5 },
    Wanted { order: :f1, goods: :b, units: 2 },
    Wanted { order: :f2, goods: :a, units: 4 },
  ]

  shelves = [Shelf { pack_size: 2, packs: 3 }, Shelf { pack_size: 1, packs: 9 }]
  round = Round { cut: each(1..=5), then: [:amend(each(0, 1), each(Amendment.all))] }
  check_against_model(rows, shelves, [round, Round { cut: 1, then: [:amend(0, :look)] }])
}

test "the clerk's commands agree with the model" (
  drawn: [Wanted; 5],
  shelves: [Shelf; 2],
  days: [Day; 3],
) {
  set_time_limit(120s)
  check_days(drawn, shelves, days)
}

// Drawn inputs seldom settle an order from goods that were sent.
test "each way of closing two orders that a clerk has finished agrees with the model" {
  rows = [Wanted { order: :f1, goods: :a, units: 5 }, Wanted { order: :f2, goods: :a, units: 9 }]
  ways: List<Errand> = [
    :write_off,
    :settle([]),
    :settle([1002]),
    :settle([1003]),
    :settle([1003, 1001]),
  ]
  (first, second) = (each(ways), each(ways))
  day = Day {
    round: Round { cut: each(1, 2), then: [:amend(0, :look)] },
    has_customer: true,
    releases_all: true,
    errands: [
      (:f1, :hand_over),
      (:f2, :hand_over),
      (:f1, first),
      (:f2, second),
      (:f1, second),
      (:f2, :retry),
    ],
  }

  check_days(rows, [Shelf { pack_size: 2, packs: 9 }, Shelf { pack_size: 1, packs: 1 }], [day])
}

// Drawn inputs seldom reopen an order that's closed.
test "each way of closing two orders, once one of them is reopened, agrees with the model" {
  rows = [Wanted { order: :f1, goods: :a, units: 5 }, Wanted { order: :f2, goods: :a, units: 9 }]
  ways: List<Errand> = [:write_off, :settle([]), :settle([1003]), :settle([1003, 1001])]
  (slip, mended) = (each(ways), each(ways))
  day = Day {
    round: Round { cut: 2, then: [:amend(0, :look)] },
    has_customer: true,
    releases_all: true,
    errands: [
      (:f1, :hand_over),
      (:f2, :hand_over),
      (:f1, slip),
      (:f1, :reopen),
      (:f2, slip),
      (:f1, mended),
    ],
  }

  check_days(rows, [Shelf { pack_size: 2, packs: 9 }, Shelf { pack_size: 1, packs: 1 }], [day])
}

// Drawn inputs seldom retry an order that was closed.
test "each run of errands for an order that's left for its customer agrees with the model" {
  ways: List<Errand> = [:write_off, :reopen, :retry]
  var errands = [(OrderId.f1, Errand.reopen); 6]
  for at in 0..4 { errands[at].1 = each(ways) }
  round = Round { cut: 5, then: [:amend(0, :look)] }
  day = Day { round, has_customer: false, releases_all: false, errands }
  check_days([Wanted { order: :f1, goods: :c, units: 5 }], [], [day])
}

// Drawn inputs seldom close or retry an order that was entered again.
test "each way for an order that's entered again to end agrees with the model" {
  rows = [Wanted { order: :f1, goods: :a, units: 5 }, Wanted { order: :f1, goods: :c, units: 1 }]
  untagged = Day {
    round: Round { cut: 1, then: [:amend(0, :untag)] },
    has_customer: true,
    releases_all: false,
    errands: [(:f1, :retry); 6],
  }

  again = Day {
    round: Round { cut: each(1, 2, 5), then: [:amend(0, :look)] },
    has_customer: each(true, false),
    releases_all: true,
    errands: [
      (:f1, each(Errand.hand_over, :retry)),
      (:f1, :write_off),
      (:f1, :reopen),
      (:f1, :settle([1001])),
      (:f1, :reopen),
      (:f1, :retry),
    ],
  }

  check_days(rows, [Shelf { pack_size: 2, packs: 9 }], [untagged, again])
}
