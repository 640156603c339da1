import system { FakeDisk, FakeLog }
import ./samples { entry_after, order, steps }

with Fs, Disk, FileInfo, FileControl = FakeDisk.new()

// Accepts the sample order, and records these steps of it.
fn record_steps(taken: [Step]) {
  io.make_folders("j")
  var (journal, entries) = open("j")
  journal.accept(edit entries, [order()])
  edit entry = entries.get(order().tag()) else panic("it was accepted")
  for step in taken { journal.record(edit entry, step) }
}

fn saved() -> List<u8> { io.read("j/orders.journal") }

fn save(contents: [u8]) { io.save("j/orders.journal", contents) }

test "what was recorded outlasts a power cut" {
  taken = copy steps()[..each(0..=5)]
  record_steps(taken)
  Disk.restart(each(0..4))
  expect read("j").values() == [entry_after(taken)]
}

test "a record that's torn at any byte is dropped, and the journal goes on" {
  record_steps(steps()[..2])
  kept = saved().size
  record_steps(steps()[2..3])
  whole = saved()
  filling = each("", "\u{0}\u{0}\u{0}", "old\nbytes\n")
  for size in kept..whole.size - 1 {
    save(concat([whole[..size], filling]))
    expect read("j").values() == [entry_after(steps()[..2])]
    record_steps(steps()[2..3])
    expect saved() == whole
  }
}

test "damage before the last record is refused, and the file is kept" {
  record_steps(steps())
  (from, to, line) = each(("1001", "1002", 3), ("\n", "\r\n", 1))
  damaged = saved().replace(from, to)
  save(damaged)
  expect open("j") fails Damaged { line }
  expect saved() == damaged
}

test "an intact record that makes no sense isn't taken for a torn one" {
  record_steps([])
  record = each(
    Record.step("F1", :finish),
    :step("F2", :begin),
    :orders([order()]),
    :listed(["F1"]),
    :listed(["F2"]),
  )
  save(concat([saved(), encode(record)]))
  expect read("j") fails Damaged { line: 2 }
}

test "an order that's handed in again keeps its progress" {
  record_steps(steps())
  before = saved()
  record_steps([])
  expect saved() == before
}

fn list_everything() {
  var (journal, entries) = open("j")
  journal.record_listing(entries.values())
}

test "an order counts as listed once it's been printed as ended, and that's recorded once" {
  taken = each(0..=5)
  record_steps(steps()[..taken])
  list_everything()
  before = saved()
  list_everything()
  expect saved() == before and read("j").values()[0].is_listed == (taken == 5)
}

test "a listing that went to a file is on the disk before the journal tells of it" {
  record_steps(steps())
  var (journal, entries) = open("j")
  io.save("listing", "F1", durable: false)
  journal.record_listing(entries.values())

  Disk.restart(each(0..10))
  expect io.read_text("listing") == "F1" and read("j").values()[0].is_listed
}

test "a batch that reuses an id is refused whole" {
  record_steps([])
  var (journal, entries) = open("j")
  batch = [Order { ..order(), id: "F2" }, Order { ..order(), customer: "C2" }]
  expect journal.accept(edit entries, batch) fails Conflict { id: "F1" }
  expect entries.size == 1 and read("j").size == 1
}

test "what the stock program wrote is on the disk before a step that tells of it" {
  record_steps(steps()[..4])
  var (journal, entries) = open("j")
  edit entry = entries.get(order().tag()) else panic("it was accepted")
  io.save("stock", "released", durable: false)
  journal.record(edit entry, :finish)

  Disk.restart(each(0..10))
  expect io.read_text("stock") == "released"
}

test "a disk that can't be flushed as a whole gets a warning" with Log = FakeLog.new() {
  FileControl.sync_filesystem.answer_next(:failed(:invalid))
  record_steps(steps())
  expect read("j").values() == [entry_after(steps())] and Log.lines.size == 1
}

test "a disk error isn't taken for a disk that can't be flushed" {
  record_steps([])
  FileControl.sync_filesystem.answer_next(
    each(:failed(:other), :failed(:full), :canceled, :malformed)
  )
  expect open("j") fails io.Error { .. }
}

test "a step isn't written if the flush before it fails" {
  record_steps(steps()[..4])
  before = saved()
  var (journal, entries) = open("j")
  edit entry = entries.get(order().tag()) else panic("it was accepted")
  FileControl.sync_filesystem.answer_next(each(:failed(:other), :failed(:invalid), :canceled))
  expect journal.record(edit entry, :finish) fails io.Error { .. }
  expect saved() == before
}

test "a step that a killed run hadn't synced is safe once it's been read" with Log = FakeLog.new() {
  record_steps([])
  io.open_to_write("j/orders.journal").add(encode(:step("F1", :begin)))

  // A flush of the whole disk would sync the journal too.
  FileControl.sync_filesystem.answer_next(:failed(:invalid))
  (_, entries) = open("j")
  expect entries.values() == [entry_after([:begin])]

  Disk.restart(each(0..10))
  expect read("j") == entries
}

test "any one damaged byte before the last record is refused" {
  record_steps(steps()[..2])
  earlier = saved().size
  record_steps(steps()[2..3])
  whole = saved()
  byte: u8 = each(0, '\n', ' ', '7')
  for at in 0..earlier {
    if whole[at] == byte { continue }
    var damaged = copy whole
    damaged[at] = byte
    line = whole[..at].count(kept => kept == '\n') + 1
    expect replay(damaged) fails Damaged { line }
  }
}

test "wherever the journal's sound part ends, what follows gets a warning with its size"
    with Log = FakeLog.new() {
  record_steps(steps())
  whole = saved()
  is_zeroed = each(false, true)
  for from in 0..=whole.size {
    damaged = whole[..from] + List.filled(if is_zeroed { whole.size - from } else { 0 }, u8(0))
    sound = (whole[..from].find_last('\n') else -1) + 1
    lost = damaged.size - sound
    save(damaged)

    Log.lines.clear()
    _ = read("j")
    expect saved() == damaged
    _ = open("j")
    expect saved() == whole[..sound]
    expect Log.lines.size == if lost == 0 { 0 } else { 2 }
    expect Log.lines.all(line => line.contains("damaged") and line.contains(" {lost} bytes "))
  }
}
