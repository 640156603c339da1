// The journal: a file with a line for each batch of orders, for each step taken with one, and for
// each listing that said how some of them ended.
//
// A line is a CRC-32 in hex, a space and a JSON record. Each is synced before the next is written,
// so a power cut can only tear the last.
import crc
import io
import json { Json }
import ./orders { Code, Order, tag_for }
import ./progress { Entry, Step }

// Every order in the journal by its tag, oldest first.
pub type Entries = Map<Text, Entry>

// `disk` is the journal's folder, or none if its file system can't be flushed as a whole.
pub unique type Journal {
  file: io.Appender,
  disk: io.Folder?,
  pub readonly has_dropped_end: Bool,  // Opening it cut off a torn or damaged end.
}

pub data Damaged { line: Int }

Damaged is Shown {
  fn text(self) -> Text { "the journal is damaged at line {@line}" }
}

pub data Conflict { id: Code }

Conflict is Shown {
  fn text(self) -> Text { "order {@id} is already in the journal, with other contents" }
}

type Record = orders(List<Order>) | step(id: Code, step: Step) | listed(ids: List<Code>)

Record is Json { is_saved = true }

const checksum_size = 8

fn file_in(folder: Path) -> Path { "{folder}/orders.journal" }

fn checksum(payload: [u8]) -> Text { Int(crc.crc32(0, payload)).hex(checksum_size) }

fn encode(record: Record) -> Text {
  payload = json.encode(record)
  "{checksum(payload)} {payload}\n"
}

// Returns none if the line isn't as it was written.
fn intact_payload(line: [u8]) -> [u8]? {
  (sum, rest) = line.cut(' ')
  payload = try rest
  if sum == checksum(payload).bytes { payload } else { none }
}

// A record's only space follows its checksum. This doesn't go by lines, since the newline between
// two records may be what's damaged.
fn has_second_record(rest: [u8]) -> Bool {
  rest.size > checksum_size and rest[checksum_size + 1..].contains(` {"`)
}

fn apply(edit entries: Entries, take record: Record) -> Bool {
  // A step changes no order but its own.
  claim if old record is :step(id, _) {
    every other: Text {
      other == tag_for(id) or entries.get(other) == (old entries).get(other)
    }
  }

  match take record {
    :orders(batch) => for order in take batch {
      tag = order.tag()
      if entries.has(tag) { return false }
      entries[tag] = Entry(order)
    }
    :step(id, step) => {
      edit entry = entries.get(tag_for(id)) else return false
      entry.read_back(step) catch _ { return false }
    }
    :listed(ids) => for id in ids {
      edit entry = entries.get(tag_for(id)) else return false
      entry.mark_listed() catch _ { return false }
    }
  }

  true
}

// Returns the entries, and the size of the part that they came from. The rest may be one torn
// record, or damage that covers several, and the two can't be told apart.
fn replay(contents: [u8]) -> (Entries, Size) {
  // There's a warning exactly when something is left out.
  claim if succeeds { (Log.line called) == (result.1 < contents.size) }

  var entries = Map<Text, Entry>(), end = 0, line_number = 1
  while contents[end..].cut('\n') is (line, some(_)) {
    payload = intact_payload(line) else break
    record = json.decode_saved<Record>(payload) catch _ { fail Damaged { line: line_number } }
    if not apply(edit entries, record) { fail Damaged { line: line_number } }
    end += line.size + 1
    line_number += 1
  }

  // A power cut can't explain a bad record that has another after it.
  if has_second_record(contents[end..]) { fail Damaged { line: line_number } }

  if end < contents.size {
    Log.line(
      "keyonce: the journal's end is torn or damaged, so its last {contents.size - end} bytes are dropped. A hand-over or another clerk's command may be lost, so repeat those before running the latest files again."
    )
  }

  (entries, end)
}

// Reads the journal without changing it, even while a run is adding to it.
pub fn read(folder: Path) -> Entries {
  (entries, _) = replay(io.open(file_in(folder)).read_all())
  entries
}

// Fails as `read` does if there's no journal.
pub fn check_exists(folder: Path) { _ = io.open(file_in(folder)) }

spec fn has_flushed() -> Bool { last FileControl.sync_filesystem returned :done }

spec fn cannot_flush() -> Bool { last FileControl.sync_filesystem returned :failed(:invalid) }

// Makes all that any program has written to the folder's file system durable. Returns false where
// that isn't supported.
fn flush(disk: io.Folder) -> Bool {
  claim if succeeds {
    if result { has_flushed() } else { cannot_flush() }
  }

  match FileControl.sync_filesystem(disk.handle) {
    :done => true
    :failed(:invalid) => false
    :failed(reason) => fail disk.error("", reason)
    :timed_out | :canceled | :malformed => fail disk.error("", :canceled)
  }
}

// Opens the journal to add to it, and makes it if it's missing.
pub fn open(folder: Path) -> (Journal, Entries) {
  // Nothing that it has read can be taken back by a later power cut.
  claim if succeeds {
    io.Appender.cut_to returned _
      and after io.Appender.cut_to(_, _) returned _ { io.Appender.sync returned _ }
  }

  // Nothing that it has read is cut off before there has been a warning.
  claim before io.Appender.cut_to(_, kept) {
    last io.File.read_all returned contents
      and (kept == contents.size or after io.File.read_all(_, _) returned _ { Log.line called })
  }

  claim if succeeds {
    last io.File.read_all returned contents
      and last io.Appender.cut_to(_, kept) returned _
      and result.0.has_dropped_end == (kept != contents.size)
  }

  // Flushing is only given up where the system says that it isn't supported.
  claim if succeeds {
    if result.0.disk is none { cannot_flush() } else { has_flushed() }
  }

  var file = io.open_appender(file_in(folder))
  contents = file.file.read_all()
  (entries, end) = replay(contents)
  has_dropped_end = end < contents.size
  file.cut_to(end)
  file.sync()  // The last run may have been killed between a write and its sync.

  disk = io.Folder.open_to_edit(folder)
  if flush(disk) { return (Journal { file, disk, has_dropped_end }, entries) }
  Log.line("keyonce: this disk can't be flushed, so the stock program has to sync its own files")
  (Journal { file, disk: none, has_dropped_end }, entries)
}

spec fn has_written_and_synced() -> Bool {
  io.Appender.add returned _
    and after io.Appender.add(_, _) returned _ { io.Appender.sync returned _ }
}

fn Journal.write(edit self, record: Record) {
  claim if succeeds { has_written_and_synced() }

  @file.add(encode(record))
  @file.sync()
}

fn Journal.flush_disk(self) {
  if @disk is some(disk) and not flush(disk) { fail disk.error("", :invalid) }
}

// Adds the orders that are new, all or none. Handing in the same order again changes nothing.
pub fn Journal.accept(edit self, edit entries: Entries, batch: [Order]) {
  claim if succeeds {
    every order in batch { entries.has(order.tag()) }
  }

  // An order that's already there keeps its progress.
  claim every tag, entry in old entries { entries.get(tag) == entry }

  var added = Map<Text, Order>()
  for at, order in batch {
    invariant every tag, _ in added { not entries.has(tag) }
    invariant every seen in batch[..at] { entries.has(seen.tag()) or added.has(seen.tag()) }

    tag = order.tag()
    known = if entries.get(tag) is some(entry) {
      entry.order
    } else {
      added.get_or_insert(tag, order)
    }

    if not known.is_same_as(order) { fail Conflict { id: order.id } }
  }

  if added.is_empty() { return }
  @write(:orders(added.values()))
  for tag, order in added {
    invariant every kept, entry in old entries { entries.get(kept) == entry }
    invariant every new, _ in added { _rest.has(new) or entries.has(new) }

    entries[tag] = Entry(order)
  }
}

// Takes the step, and returns once it would survive a power cut. After a failure the entry may be
// ahead of the file, so the run has to end.
pub fn Journal.record(edit self, edit entry: Entry, step: Step) {
  claim if succeeds { has_written_and_synced() }
  claim before Journal.write(_, record) { record == :step((old entry).order.id, step) }
  claim before io.Appender.add(_, _) { (old self).disk is none or has_flushed() }
  claim (@disk is none) == ((old self).disk is none)
  claim entry.order == (old entry).order
  claim if succeeds and step is :begin { entry.stage is :begun }
  claim if succeeds and step is :open(_) { entry.stage is :opened }
  claim if succeeds and step is :answer(answer) { entry.answers == (old entry).answers + [answer] }

  entry.apply(step) catch _ { panic("steps are taken in turn") }

  // What the stock program shows may be only in the system's cache. If the journal reached the disk
  // first, a power cut could leave an order that's listed as supplied, and isn't there.
  @flush_disk()
  @write(:step(entry.order.id, step))
}

// Notes that these entries have been printed, so that later runs needn't list those that ended.
pub fn Journal.record_listing(edit self, printed: [Entry]) {
  claim before Journal.write(_, record) {
    record is :listed(ids) and every id in ids {
      any entry in printed { entry.order.id == id and entry.has_ended() }
    }
  }

  claim before io.Appender.add(_, _) { (old self).disk is none or has_flushed() }

  var ids = List<Code>()
  for entry in printed {
    if entry.has_ended() and not entry.is_listed { ids.push(entry.order.id) }
  }

  if ids.is_empty() { return }
  @flush_disk()  // The listing may have gone to a file, and be only in the system's cache.
  @write(:listed(ids))
}
