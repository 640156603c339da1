// stockroom FOLDER [--cut N]
//
// A stand-in for the depot's old stock program, to try the driver against. SCREENS.md describes it.
import cli
import io
import ./depot { Depot, Line, Missing, Order, Quantity, Status }

// A stand-in for an old stock program.
data Options {
  folder: cli.File,  // the folder that holds depot.json
  cut: Saves?,       // lose power after this many saves, before confirming the last
}

type Saves = Int where 1 <= it

Options is cli.Cli { folder as "FOLDER" }

const page_rows = 10
const reference_size = 12

data HungUp {}
data PowerCut {}

type Session { folder: Path, operator: Text, saves_until_cut: Saves? }

fn say(line: Str) { io.write_stdout("{line}\r\n") }

fn ask(prompt: Str) -> Text {
  io.write_stdout("\u{1b}[1m{prompt}>\u{1b}[0m ")
  var typed = List<u8>()
  loop {
    :ok(keys) = Stdin.read(1) else fail HungUp {}
    if keys == "\n".bytes { break }

    // Enter only arrives as CR from a terminal that doesn't handle lines, and so doesn't echo.
    if keys == "\r".bytes {
      say(typed.utf8_lossy())
      break
    }

    typed.extend(keys)
  }

  typed.utf8_lossy().trim().upper_ascii()
}

fn confirm(summary: Str) -> Bool {
  say(summary)
  ask("CONFIRM") == "Y"
}

fn show_paged(rows: [Text]) {
  for at, row in rows {
    if at > 0 and at % page_rows == 0 { _ = ask("MORE") }
    say(row)
  }
}

fn line_text(line: Line) -> Text {
  "LINE {line.product.pad_end(20)} {line.packs} X {line.pack_size} ALLOCATED {line.allocated}"
}

fn Session.save(edit self, apply: fn(edit Depot) fails Missing) {
  depot.change(@folder, apply)
  if edit @saves_until_cut is some(left) {
    if left == 1 { fail PowerCut {} }
    left -= 1
  }
}

fn Session.save_order(edit self, number: Int, apply: fn(edit Depot) fails Missing) {
  operator = copy @operator
  @save((edit records) => {
    apply(edit records)
    records.order(number).changed_by = operator
  })
}

fn Session.new_order(edit self) {
  customer = ask("CUSTOMER")
  if not depot.load(@folder).customers.has(customer) { return say("*** NO SUCH CUSTOMER") }
  reference = copy ask("REFERENCE").first_bytes(reference_size)
  if not confirm("NEW ORDER FOR {customer} REFERENCE {reference}") { return }

  order = Order { customer, reference, changed_by: @operator }
  var number = 0
  @save((edit records) => number = records.add_order(order))
  say("ORDER {number} SAVED")
}

fn Session.find_orders(self) {
  wanted = ask("REFERENCE")
  records = depot.load(@folder)
  say("ORDERS WITH REFERENCE {wanted}")
  if records.is_index_damaged { return say("*** INDEX DAMAGED") }

  rows = records.orders.filter_map((number, order) => {
    if order.reference.contains(wanted) { "ORDER {number} FOR {order.customer}" } else { none }
  })

  show_paged(rows)
  say("{rows.size} FOUND")
}

fn Session.ask_product(self) -> Text? {
  code = ask("PRODUCT")
  records = depot.load(@folder)
  product = records.products.get(code) else {
    say("*** NO SUCH PRODUCT {code}")
    return none
  }

  say("{code} COMES IN PACKS OF {product.pack_size}")
  code
}

fn Session.add_line(edit self, number: Int) {
  code = @ask_product() else return
  typed = ask("PACKS")
  if typed.is_empty() { return }
  some(count) = typed.to_int() else return say("*** BAD QUANTITY")
  packs = Quantity.of(count) else return say("*** BAD QUANTITY")
  if not confirm("ADD {packs} PACKS OF {code}") { return }

  var row = ""
  @save_order(number, (edit records) => row = line_text(records.add_line(number, code, packs)))
  say(row)
  say("LINE SAVED")
}

fn Session.delete_line(edit self, number: Int) {
  code = @ask_product() else return
  if not confirm("DELETE {code}") { return }
  @save_order(number, (edit records) => records.delete_lines(number, code))
  say("LINE DELETED")
}

fn Session.change_reference(edit self, number: Int) {
  reference = copy ask("REFERENCE").first_bytes(reference_size)
  @save_order(number, (edit records) => records.order(number).reference = reference)
  say("REFERENCE SAVED")
}

fn Session.set_status(edit self, number: Int, verb: Str, status: Status) {
  if not confirm("{verb} ORDER {number}") { return }
  @save_order(number, (edit records) => records.set_status(number, status))
  say("ORDER {number} {status.name.upper_ascii()}")
}

fn show_order(number: Int, order: Order) {
  say("ORDER {number} IS {order.status.name.upper_ascii()}")
  say("CUSTOMER   {order.customer}")
  say("REFERENCE  {order.reference}")
  say("CHANGED BY {order.changed_by}")
  show_paged(order.lines.map(line => line_text(line)))
  say("{order.lines.size} LINES")
}

// Nobody else can change the order until the operator leaves this screen.
fn Session.amend_order(edit self) {
  number = ask("ORDER").to_int() else return say("*** NO SUCH ORDER")
  if not depot.load(@folder).orders.has(number) { return say("*** NO SUCH ORDER") }
  _lock = io.lock("{@folder}/order-{number}.lock", 0s) catch io.Error { reason: :busy, .. } {
    return say("*** ORDER IN USE")
  }

  show_order(number, depot.load(@folder).order(number))
  say("A ADD LINE  D DELETE LINE  T REFERENCE  R RELEASE  C CANCEL  X EXIT")
  loop {
    match ask("ACTION") {
      "A" => @add_line(number)
      "D" => @delete_line(number)
      "T" => @change_reference(number)
      "R" => @set_status(number, "RELEASE", :released)
      "C" => @set_status(number, "CANCEL", :canceled)
      "X" => return
      else => say("*** NO SUCH ACTION")
    }
  }
}

fn run(options: Options) {
  say("\u{1b}[2J\u{1b}[HDEPOT STOCK CONTROL")
  operator = ask("OPERATOR")
  var session = Session { folder: options.folder.path(), operator, saves_until_cut: options.cut }
  loop {
    say("1 NEW ORDER  2 FIND ORDERS  3 AMEND ORDER  9 SIGN OFF")
    match ask("OPTION") {
      "1" => session.new_order()
      "2" => session.find_orders()
      "3" => session.amend_order()
      "9" => return
      else => say("*** NO SUCH OPTION")
    }
  }
}

pub fn main() -> u8 {
  options = cli.read<Options>("stockroom") catch e { return cli.report(e) }
  run(options) catch e {
    return match e {
      HungUp(_) | PowerCut(_) => 1
      else => io.report(2, "stockroom: {e}")
    }
  }

  0
}
