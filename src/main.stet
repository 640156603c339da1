// keyonce key ORDERS --journal FOLDER --operator NAME --run PROGRAM [-- ARG...]
// keyonce report [--open] --journal FOLDER
// keyonce hand-over|retry|write-off|reopen ID --journal FOLDER
// keyonce settle ID [--from NUMBERS] --journal FOLDER --operator NAME --run PROGRAM [-- ARG...]
import cli
import exec
import io
import system
import ./access { Access }
import ./clerk { Request }
import ./command_line { Options, StockOptions, read_id }
import ./dialogue
import ./exit { Exit }
import ./journal { Entries }
import ./keying
import ./orders { Code, Order }
import ./progress { Entry, Numbers }
import ./report
import ./screen { Program, Trouble }
import ./settling
import ./turn

// The stock program is only changed by way of the functions whose claims say when it may be.
claim never uses dialogue.Session.create except [keying.find_or_enter]
claim never uses dialogue.Session.add_line except [keying.complete]
claim never uses dialogue.Session.conclude except [keying.complete]

// An entry only moves on by a journaled step. Only those functions take one, and keying's only as
// `key_all` allows.
claim never uses progress.Entry.apply except [journal.Journal.record, journal.replay]
claim never uses progress.Entry.read_back except [journal.replay]

claim never uses journal.Journal.record except [
  keying.find_or_enter,
  keying.complete,
  clerk.carry_out,
  settling.settle,
]

claim never uses keying.find_or_enter except [keying.key_order]
claim never uses keying.complete except [keying.key_order]
claim never uses keying.key_order except [keying.key_all]

// The journal is only cut short by the function whose claim says that it warns first.
claim never uses io.Appender.cut_to except [journal.open]

// What's cut off may be a clerk's command that kept an order from being keyed, so no run that has
// cut anything off goes on to key.
claim before keying.key_all(_, _, _, _) {
  last io.File.read_all returned contents
    and last io.Appender.cut_to(_, kept) returned _
    and kept == contents.size
}

// An order only counts as listed if `key` has journaled that.
claim never uses progress.Entry.mark_listed except [journal.replay]
claim never uses journal.Journal.record_listing except [key]

// Nothing is typed but by the functions whose claims say what they type.
claim never uses screen.Screen.enter except [
  dialogue.Session.sign_on,
  dialogue.Session.search,
  dialogue.Session.create,
  dialogue.Session.open,
  dialogue.Session.pack_size,
  dialogue.Session.add_line,
  dialogue.Session.conclude,
  dialogue.Session.close,
  dialogue.Session.look,
]

claim never uses screen.Screen.enter_last except [dialogue.Session.sign_off]

claim never uses screen.Screen.send except [
  screen.Screen.first_page,
  screen.Screen.enter,
  screen.Screen.enter_last,
]

claim never uses Net except [screen.Screen.send, Net.read]
claim never uses Exec.spawn except [screen.Screen.start]

data Refused { why: Text }

Refused is Shown {
  fn text(self) -> Text { @why }
}

fn print_report(entries: [Entry]) -> Exit {
  claim if succeeds { io.write_stdout(report.text(entries)) returned _ }

  io.write_stdout(report.text(entries))
  report.standing(entries)
}

fn read_orders(file: cli.File) -> List<Order> {
  text = io.read_text(file.path())
  orders.parse(text) catch e { fail Refused { why: "{file.text()}: {e}" } }
}

fn tags_to_list(entries: Entries, batch: [Order]) -> Set<Text> {
  claim every order in batch { result.has(order.tag()) }
  claim every tag, entry in entries {
    result.has(tag)
      == (not entry.is_listed or entry.needs_clerk() or batch.any(order => order.tag() == tag))
  }

  // No order is worked on without being listed.
  claim every tag, entry in entries { entry.has_ended() or result.has(tag) }

  // Nor is any unresolved unit left out, however often it has been listed.
  claim every tag, entry in entries {
    result.has(tag) or every at in 0..entry.order.items.size { entry.tally(at).unresolved == 0 }
  }

  var tags = Set.of(batch.map(order => order.tag()))
  for tag, entry in entries {
    if not entry.is_listed or entry.needs_clerk() { _ = tags.add(tag) }
  }

  tags
}

// Keys and lists the batch, and any other order whose outcome no run has listed yet. It also lists
// all that's left for a clerk. If the journal's end is dropped, it keys nothing, so that a clerk
// can first repeat what was lost.
fn key(folder: Path, batch: [Order], access: Access) -> Exit {
  claim before journal.open(opened) {
    opened == folder and turn.wait_for(folder, access.program_id) returned _
  }

  // The batch is journaled, and what to list is chosen, before anything is keyed.
  claim before tags_to_list(_, asked) {
    asked == batch
      and journal.Journal.accept(batch: batch) returned _
      and keying.key_all never called
  }

  claim before keying.key_all(_, to_key, _, _) {
    last tags_to_list(seen, _) returned _
      and identical(seen, to_key)
      and every order in batch { to_key.has(order.tag()) }
  }

  claim if succeeds { last print_report returned standing and standing == result }
  claim before print_report(printed) {
    last tags_to_list(seen, _) returned tags
      and if any journal.open(_) returned opened { opened.0.has_dropped_end } {
        printed == seen.filter_map((tag, entry) => if tags.has(tag) { entry } else { none })
      } else {
        any keying.key_all(_, keyed, _, _) returned _ {
          printed == keyed.filter_map((tag, entry) => if tags.has(tag) { entry } else { none })
        }
      }
  }

  // The stock program is only started to key.
  claim never uses programs except [keying.key_all]

  // If the power fails or the output is lost, the next run lists the orders.
  claim before journal.Journal.record_listing(_, printed) { print_report(printed) returned _ }

  our_turn = turn.wait_for(folder, access.program_id)
  var (writer, entries) = journal.open(folder)
  writer.accept(edit entries, batch)

  listed = tags_to_list(entries, batch)
  if not writer.has_dropped_end { keying.key_all(edit writer, edit entries, access, our_turn) }

  listing = entries.filter_map((tag, entry) => if listed.has(tag) { entry } else { none })
  standing = print_report(listing)
  writer.record_listing(listing)
  standing
}

fn find_entry(entries: Entries, id: Code) -> edit Entry fails Refused {
  entries.get(orders.tag_for(id)) else fail Refused { why: "order {id} isn't in the journal" }
}

// Lists the order that a clerk's command was for. That's a success, whatever is unresolved.
fn print_order(entry: Entry) -> Exit {
  _ = print_report([entry])
  :done
}

fn change_order(folder: Path, id: Code, request: Request) -> Exit {
  claim never uses programs
  claim before journal.open(opened) {
    opened == folder and turn.wait_for_journal(folder) returned _
  }

  claim before print_order(_) { clerk.carry_out(request: request) returned _ }

  journal.check_exists(folder)
  _our_turn = turn.wait_for_journal(folder)
  var (writer, entries) = journal.open(folder)
  edit entry = find_entry(edit entries, id)
  clerk.carry_out(edit writer, edit entry, request)
  print_order(entry)
}

fn settle(folder: Path, id: Code, from: Numbers?, access: Access) -> Exit {
  claim before journal.open(opened) {
    opened == folder and turn.wait_for(folder, access.program_id) returned _
  }

  // Every order in the journal is there to be checked against.
  claim before settling.settle(entries: known) {
    any journal.open(_) returned opened { identical(opened.1, known) }
  }

  // It types nothing that could change the stock program.
  claim never uses screen.Screen.enter except [dialogue.Session.sign_on, dialogue.Session.look]
  claim before print_order(_) { settling.settle(from: from) returned _ }

  journal.check_exists(folder)
  our_turn = turn.wait_for(folder, access.program_id)
  var (writer, entries) = journal.open(folder)
  var entry = copy find_entry(entries, id)
  settling.settle(edit writer, edit entry, entries, from, access, our_turn) catch Trouble(trouble) {
    trouble.warn("order {id}")
    return :unfinished
  }

  print_order(entry)
}

// This comes once the rest has been read, so that any mistake there is reported first, and the lock
// goes by the file that --run leads to as the run starts.
fn access_to(stock: StockOptions, operator: Code) -> Access {
  command = exec.any_program(stock.run.setting(), stock.args)
  program_id = turn.identify(stock.run.setting())
  Access { program: Program { command, timeout: stock.timeout }, program_id, operator }
}

fn run(options: Options) -> Exit {
  options.check_words()
  folder = options.journal.path()
  match options.command {
    :report(which) => {
      entries = journal.read(folder).values()
      print_report(if which.open { report.open_orders(entries) } else { entries })
    }
    :key(file, stock) => {
      operator = stock.read_operator()
      key(folder, read_orders(file), access_to(stock, operator))
    }
    :hand_over(id) => change_order(folder, read_id(id), :hand_over)
    :retry(id) => change_order(folder, read_id(id), :retry)
    :write_off(id) => change_order(folder, read_id(id), :write_off)
    :reopen(id) => change_order(folder, read_id(id), :reopen)
    :settle(id, stock, sources) => {
      operator = stock.read_operator()
      from = sources.read_numbers()
      settle(folder, read_id(id), from, access_to(stock, operator))
    }
  }
}

fn main() -> u8 {
  options = cli.read<Options>("keyonce") catch e { return cli.report(e) }
  (run(options).code) catch e {
    io.report(Exit.failed.code, "keyonce: {system.unquoted_line("{e}")}")
  }
}
