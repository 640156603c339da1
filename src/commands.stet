// What each command does, from taking its turn to printing its listing.
import io
import ./access { Access }
import ./clerk { Request }
import ./dialogue
import ./exit { Exit }
import ./journal { Entries }
import ./keying
import ./orders { Code, Order }
import ./progress { Entry, Numbers }
import ./report
import ./screen { Trouble }
import ./settling
import ./turn

pub data NotInJournal { id: Code }

NotInJournal is Shown {
  fn text(self) -> Text { "order {@id} isn't in the journal" }
}

fn print_report(entries: [Entry]) -> Exit {
  claim if succeeds { io.write_stdout(report.text(entries)) returned _ }

  io.write_stdout(report.text(entries))
  report.standing(entries)
}

// This is the `report` command. It changes nothing, so it takes no turn.
pub fn list(folder: Path, only_open: Bool) -> Exit {
  entries = journal.read(folder).values()
  print_report(if only_open { report.open_orders(entries) } else { entries })
}

fn tags_to_list(entries: Entries, batch: [Order]) -> Set<Text> {
  claim every order in batch { result.has(order.tag()) }
  claim every tag, entry in entries {
    result.has(tag)
      == (not entry.is_listed or entry.needs_clerk() or batch.any(order => order.tag() == tag))
  }

  // No order is worked on without being listed.
  claim every tag, entry in entries { entry.has_ended() or result.has(tag) }

  // Nor is any unresolved unit left out, however often it has been listed.
  claim every tag, entry in entries {
    result.has(tag) or every at in 0..entry.order.items.size { entry.tally(at).unresolved == 0 }
  }

  var tags = Set.of(batch.map(order => order.tag()))
  for tag, entry in entries {
    if not entry.is_listed or entry.needs_clerk() { _ = tags.add(tag) }
  }

  tags
}

// Keys and lists the batch, and any other order whose outcome no run has listed yet. It also lists
// all that's left for a clerk. If the journal's end is dropped, it keys nothing, so that a clerk
// can first repeat what was lost.
pub fn key(folder: Path, batch: [Order], access: Access) -> Exit {
  claim before journal.open(opened) {
    opened == folder and turn.wait_for(folder, access.program_id) returned _
  }

  // The batch is journaled, and what to list is chosen, before anything is keyed.
  claim before tags_to_list(_, asked) {
    asked == batch
      and journal.Journal.accept(batch: batch) returned _
      and keying.key_all never called
  }

  claim before keying.key_all(_, to_key, _, _) {
    last tags_to_list(seen, _) returned _
      and identical(seen, to_key)
      and every order in batch { to_key.has(order.tag()) }
  }

  claim if succeeds { last print_report returned standing and standing == result }
  claim before print_report(printed) {
    last tags_to_list(seen, _) returned tags
      and if any journal.open(_) returned opened { opened.0.has_dropped_end } {
        printed == seen.filter_map((tag, entry) => if tags.has(tag) { entry } else { none })
      } else {
        any keying.key_all(_, keyed, _, _) returned _ {
          printed == keyed.filter_map((tag, entry) => if tags.has(tag) { entry } else { none })
        }
      }
  }

  // The stock program is only started to key.
  claim never uses programs except [keying.key_all]

  // If the power fails or the output is lost, the next run lists the orders.
  claim before journal.Journal.record_listing(_, printed) { print_report(printed) returned _ }

  our_turn = turn.wait_for(folder, access.program_id)
  var (writer, entries) = journal.open(folder)
  writer.accept(edit entries, batch)

  listed = tags_to_list(entries, batch)
  if not writer.has_dropped_end { keying.key_all(edit writer, edit entries, access, our_turn) }

  listing = entries.filter_map((tag, entry) => if listed.has(tag) { entry } else { none })
  standing = print_report(listing)
  writer.record_listing(listing)
  standing
}

fn find_entry(entries: Entries, id: Code) -> edit Entry fails NotInJournal {
  entries.get(orders.tag_for(id)) else fail NotInJournal { id }
}

// Lists the order that a clerk's command was for. That's a success, whatever is unresolved.
fn print_order(entry: Entry) -> Exit {
  _ = print_report([entry])
  :done
}

// Carries out any of the clerk's commands but `settle`.
pub fn change_order(folder: Path, id: Code, request: Request) -> Exit {
  claim never uses programs
  claim before journal.open(opened) {
    opened == folder and turn.wait_for_journal(folder) returned _
  }

  claim before print_order(_) { clerk.carry_out(request: request) returned _ }

  journal.check_exists(folder)
  _our_turn = turn.wait_for_journal(folder)
  var (writer, entries) = journal.open(folder)
  edit entry = find_entry(edit entries, id)
  clerk.carry_out(edit writer, edit entry, request)
  print_order(entry)
}

pub fn settle(folder: Path, id: Code, from: Numbers?, access: Access) -> Exit {
  claim before journal.open(opened) {
    opened == folder and turn.wait_for(folder, access.program_id) returned _
  }

  // Every order in the journal is there to be checked against.
  claim before settling.settle(entries: known) {
    any journal.open(_) returned opened { identical(opened.1, known) }
  }

  // It types nothing that could change the stock program.
  claim never uses screen.Screen.enter except [dialogue.Session.sign_on, dialogue.Session.look]
  claim before print_order(_) { settling.settle(from: from) returned _ }

  journal.check_exists(folder)
  our_turn = turn.wait_for(folder, access.program_id)
  var (writer, entries) = journal.open(folder)
  var entry = copy find_entry(entries, id)
  settling.settle(edit writer, edit entry, entries, from, access, our_turn) catch Trouble(trouble) {
    trouble.warn("order {id}")
    return :unfinished
  }

  print_order(entry)
}
