import exec { FakeExec, FakeStreams, Script, ScriptStep, Scripts }
import system { FakeDisk }
import ./scripted { await_enter, lock, program, show }

with Exec, Scripts = FakeExec.new(), Net = FakeStreams.new()
with Fs, Disk, FileInfo, FileControl = FakeDisk.new()

// Signs on to a program that answers each Enter from then on with the next of these pages.
fn signed_on(pages: [Text]) -> Session {
  var steps: List<ScriptStep> = [show("OPERATOR> "), await_enter(), show("\nOPTION> ")]
  for page in pages { steps.append([await_enter(), show("\n{page} ")]) }
  Exec.register("stock", Script { steps: steps + [:read_to_end] })
  Session.sign_on(program(), lock(), "ROBOT")
}

// Returns what has been typed since signing on, with a comma for each Enter.
fn typed() -> Text { Exec.stdin_of(0).trim_prefix("ROBOT\r").replace("\r", ",") }

test "a search returns the orders that it lists" {
  var session = signed_on([
    "REFERENCE>",
    "ORDERS WITH REFERENCE K1\n0 FOUND\nOPTION>",
    "REFERENCE>",
    "ORDERS WITH REFERENCE K2\nORDER 7 FOR C1\nMORE>",
    "ORDER 8 FOR C2\n2 FOUND\nOPTION>",
  ])

  expect session.search("K1") == [] and session.search("K2") == [7, 8]
  session.sign_off()
  expect typed() == "2,K1,2,K2,,9,"
}

test "a search that fails in any way doesn't show that an order is absent" {
  results = each(
    "OPTION>",
    "0 FOUND\nOPTION>",
    "ORDERS WITH REFERENCE K1\nOPTION>",
    "ORDERS WITH REFERENCE K\n0 FOUND\nOPTION>",
    "ORDERS WITH REFERENCE K1\n1 FOUND\nOPTION>",
    "ORDERS WITH REFERENCE K1\nORDER 7 FOR C1\n0 FOUND\nOPTION>",
    "ORDERS WITH REFERENCE K1\nORD#R 7 FOR C1\n0 FOUND\nOPTION>",
    "ORDERS WITH REFERENCE K1\n*** INDEX DAMAGED\n0 FOUND\nOPTION>",
    "ORDERS WITH REFERENCE K1\n0 FOUND\n*** READ ERROR\nOPTION>",
    "ORDERS WITH REFERENCE K1\n0 FOUND\nRETRY>",
    "ORDERS WITH REFERENCE K1\n0 FOUND\n",
  )

  var session = signed_on(["REFERENCE>", results])
  expect session.search("K1") fails Trouble { .. }
}

test "a new order is confirmed, and gets a number" {
  var session = signed_on([
    "CUSTOMER>",
    "REFERENCE>",
    "NEW ORDER FOR C1 REFERENCE K1\nCONFIRM>",
    "ORDER 7 SAVED\nOPTION>",
  ])

  expect session.create("C1", "K1") == 7 and typed() == "1,C1,K1,Y,"
}

test "an order whose customer or tag was misread isn't confirmed" {
  summary = each("NEW ORDER FOR C1 REFERENCE K", "NEW ORDER FOR C REFERENCE K1")
  var session = signed_on(["CUSTOMER>", "REFERENCE>", "{summary}\nCONFIRM>"])
  expect session.create("C1", "K1") fails Trouble { .. }
  session.sign_off()
  expect typed() == "1,C1,K1,"
}

test "only a known refusal is an answer" {
  var session =
    signed_on(["CUSTOMER>", "*** NO SUCH CUSTOMER\nOPTION>", "CUSTOMER>", "*** BUSY\nOPTION>"])
  expect session.create("C1", "K1") is none
  expect session.create("C1", "K1") fails Trouble { why: `the stock program said "*** BUSY"` }
}
