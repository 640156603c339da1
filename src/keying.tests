// These tests key the sample order into a scripted program, which does what the stand-in never
// would.
import exec { FakeExec, FakeStreams, Scripts }
import io
import system { FakeDisk, FakeLog }
import ./progress { Step, Tally }
import ./samples { entry_after, order, steps }
import ./scripted { after_sign_on, answers_in, our_access, our_turn }

with Exec, Scripts = FakeExec.new(), Net = FakeStreams.new(), Log = FakeLog.new()
with Fs, Disk, FileInfo, FileControl = FakeDisk.new()

// Runs the driver after these steps, and returns the entry that its journal then has.
fn resume(taken: [Step], pages: [Text]) -> Entry {
  io.make_folders("j")
  var (writer, entries) = journal.open("j")
  writer.accept(edit entries, [order()])
  for _, edit entry in entries {
    for step in taken { writer.record(edit entry, step) }
  }

  Exec.register("stock", after_sign_on(pages))
  key_all(edit writer, edit entries, our_access(), our_turn())
  journal.read("j").values()[0]
}

fn typed() -> Text { answers_in(Exec.stdin_of(0)).replace(order().tag(), "TAG") }

// The pages that find the order, and open it with these lines.
fn found_with(lines: [Text]) -> List<Text> {
  tag = order().tag()
  heading = "ORDER 1001 IS OPEN\nCUSTOMER C1\nREFERENCE {tag}\nCHANGED BY ROBOT\n"
  [
    "REFERENCE>",
    "ORDERS WITH REFERENCE {tag}\nORDER 1001 FOR C1\n1 FOUND\nOPTION>",
    "ORDER>",
    "{heading}{lines.join("")}{lines.size} LINES\nACTION>",
  ]
}

const beans_line: Text = "LINE BEANS 2 X 12 ALLOCATED 2\n"
const rice_line: Text = "LINE RICE 5 X 1 ALLOCATED 3\n"

// The pages that ask the pack size of rice, add five packs, and show this line as saved.
fn rice_saved_as(line: Str) -> List<Text> {
  product: List<Text> = ["PRODUCT>", "RICE COMES IN PACKS OF 1\nPACKS>"]
  product + ["ACTION>"] + product + ["ADD 5 PACKS OF RICE\nCONFIRM>", "{line}LINE SAVED\nACTION>"]
}

test "a partial order is completed and released" {
  release: List<Text> = ["RELEASE ORDER 1001\nCONFIRM>", "ORDER 1001 RELEASED\nACTION>", "OPTION>"]
  entry = resume(steps()[..3], found_with([beans_line]) + rice_saved_as(rice_line) + release)
  expect entry == entry_after(steps())
  expect typed() == "2,TAG,3,1001,A,RICE,,A,RICE,5,Y,R,Y,X,9,"
}

test "if some other line is saved, the order is left for a clerk and isn't released" {
  (from, to) = each(("RICE", "OIL"), ("5 X", "4 X"), ("5 X", "55 X"), ("X 1", "X 2"))
  saved = rice_saved_as(rice_line.replace(from, to))
  entry = resume(steps()[..3], found_with([beans_line]) + saved + ["OPTION>"])
  expect entry.stage == :left(:different) and entry.tally(1) == Tally { unresolved: 5 }
  expect typed() == "2,TAG,3,1001,A,RICE,,A,RICE,5,Y,X,9,"
}

test "an order whose release wasn't confirmed stays pending" {
  release: List<Text> = ["RELEASE ORDER 1001\nCONFIRM>", "CREDIT HOLD\nACTION>"]
  entry = resume(steps()[..4], found_with([beans_line, rice_line]) + release)
  expect entry == entry_after(steps()[..4])
  expect typed() == "2,TAG,3,1001,R,Y," and Log.lines.size == 1
}

test "an order gets a warning as it's entered, only if an earlier run had begun it" {
  (tag, was_begun) = (order().tag(), each(false, true))
  absent: List<Text> = ["REFERENCE>", "ORDERS WITH REFERENCE {tag}\n0 FOUND\nOPTION>"]
  _ = resume(if was_begun { steps()[..1] } else { steps()[..0] }, absent + ["CUSTOMER>"])

  // The script stops short of confirming it, so the warning didn't wait for that.
  expect typed() == "2,TAG,1,C1,"
  expect Log.lines.count(line => line.contains("order F1 for C1 is being entered again"))
    == if was_begun { 1 } else { 0 }
}
