// A simulated machine with the real driver and the real stand-in on it, and what people do there.
// The stand-in's folder is d, and the journal's is j.
import exec
import json
import server/scenarios {
  HostProcess, power_loss, read_file, run_command, start_command, wait, write_file,
}
import /src/main as keyonce
import /src/stockroom/depot { Depot }
import /src/stockroom/main as stockroom
import ./examples { demo_depot }

with scenarios

pub const key_command = "key orders.csv --journal j --operator robot --run stockroom -- d"

pub fn key_with(journal_folder: Str) -> Text {
  key_command.replace("--journal j", "--journal {journal_folder}")
}

pub fn settle_command(words: Str) -> Text {
  key_command.replace("key orders.csv", "settle {words}")
}

pub const clerk_commands: List<Text> = [
  "hand-over F1 --journal j",
  "retry F1 --journal j",
  "write-off F1 --journal j",
  settle_command("F1"),
  "reopen F1 --journal j",
]

pub fn with_depot(orders_file: [u8], scene: fn()) {
  scenarios.run(
    keyonce.main,
    autostart: false,
    files: [("d/depot.json", demo_depot), ("orders.csv", orders_file)],
    other_programs: _ => stockroom.main(),
    scene,
  )
}

pub fn records() -> Depot {
  json.decode<Depot>(read_file("d/depot.json") else panic("it's there"))
}

// What's really in the stock program, with a line for each order.
pub fn keyed() -> List<Text> {
  records().orders.map((_, order) => {
    lines = order.lines.map(line => " {line.product}:{line.allocated}/{line.packs}")
    "{order.customer} {order.status.name}{lines.join("")}"
  })
}

pub fn change_records(change: fn(edit Depot)) {
  var changed = records()
  change(edit changed)
  write_file("d/depot.json", json.encode(changed))
}

pub fn put_in_depot(number: Int, order: depot.Order) {
  change_records((edit depot) => depot.orders[number] = order)
}

// Runs the driver until the stock program dies, with this many changes saved and the last of them
// not confirmed. Then the whole machine loses power.
pub fn cut_after(saves: Int) {
  expect run_command("{key_command} --cut {saves}").exit_code == 3
  power_loss()
}

// A person uses the stock program, and types each word and then Enter.
pub fn by_hand(words: Str) {
  typed = words.replace(" ", "\r") + "\r"
  expect run_command("d", input: typed, program: "stockroom").exit_code == 0
}

// The next time that the stock program is started, it ends without showing anything.
pub fn end_next_stock_program() { Exec.register_once("stockroom", exec.Script { steps: [] }) }

// The next time that it's started, it shows REINDEXING and never gives a prompt.
pub fn hang_next_stock_program() {
  Exec.register_once("stockroom", exec.Script { steps: [:stdout("REINDEXING"), :sleep(1h)] })
}

// Returns a run that's waiting for a hung stock program, and so holds both of its locks.
pub fn start_hung_run(command: Str) -> HostProcess {
  hang_next_stock_program()
  stuck = start_command(command)
  wait(1s)
  stuck
}
