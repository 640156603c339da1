import exec { FakeExec, FakeStreams, Scripts }
import system { FakeDisk }
import ./scripted { after_sign_on, answers_in, our_access, our_turn }

with Exec, Scripts = FakeExec.new(), Net = FakeStreams.new()
with Fs, Disk, FileInfo, FileControl = FakeDisk.new()

fn signed_on(pages: [Text]) -> Session {
  Exec.register("stock", after_sign_on(pages))
  Session.sign_on(our_access(), our_turn())
}

fn typed() -> Text { answers_in(Exec.stdin_of(0)) }

test "a search returns the orders that it lists" {
  var session = signed_on([
    "REFERENCE>",
    "ORDERS WITH REFERENCE K1\n0 FOUND\nOPTION>",
    "REFERENCE>",
    "ORDERS WITH REFERENCE K2\nORDER 7 FOR C1\nMORE>",
    "ORDER 8 FOR C2\n2 FOUND\nOPTION>",
  ])

  expect session.search("K1") == [] and session.search("K2") == [7, 8]
  session.sign_off()
  expect typed() == "2,K1,2,K2,,9,"
}

test "blank lines and the menu don't spoil a search" {
  var session =
    signed_on(["REFERENCE>", "\nORDERS WITH REFERENCE K1\n\n0 FOUND\n\n{menu}\nOPTION>"])
  expect session.search("K1") == []
}

test "a search that fails in any way doesn't show that an order is absent" {
  results = each(
    "OPTION>",
    "0 FOUND\nOPTION>",
    "ORDERS WITH REFERENCE K1\nOPTION>",
    "ORDERS WITH REFERENCE K\n0 FOUND\nOPTION>",
    "ORDERS WITH REFERENCE K1\n1 FOUND\nOPTION>",
    "ORDERS WITH REFERENCE K1\nORDER 7 FOR C1\n0 FOUND\nOPTION>",
    "ORDERS WITH REFERENCE K1\nORD#R 7 FOR C1\n0 FOUND\nOPTION>",
    "ORDERS WITH REFERENCE K1\n*** INDEX DAMAGED\n0 FOUND\nOPTION>",
    "ORDERS WITH REFERENCE K1\n0 FOUND\n*** READ ERROR\nOPTION>",
    "ORDERS WITH REFERENCE K1\n0 FOUND\nRETRY>",
    "ORDERS WITH REFERENCE K1\n0 FOUND\n",
    "ORDERS WITH REFERENCE K1\n0 FOUND\nORDER 7 FOR C1\n1 FOUND\nOPTION>",
    "ORDER 7 FOR C1\nORDERS WITH REFERENCE K1\n0 FOUND\nOPTION>",
    "ORDERS WITH REFERENCE K1\n0 FOUND\n*#* READ ERROR\nOPTION>",
    "ORDERS WITH REFERENCE K1\n-0 FOUND\nOPTION>",
  )

  var session = signed_on(["REFERENCE>", results])
  expect session.search("K1") fails Trouble { .. }
}

test "a new order is confirmed, and gets a number" {
  var session = signed_on([
    "CUSTOMER>",
    "REFERENCE>",
    "NEW ORDER FOR C1 REFERENCE K1\nCONFIRM>",
    "ORDER 7 SAVED\nOPTION>",
  ])

  expect session.create("C1", "K1") == 7 and typed() == "1,C1,K1,Y,"
}

test "an order whose customer or tag was misread isn't confirmed" {
  summary = each("NEW ORDER FOR C1 REFERENCE K", "NEW ORDER FOR C REFERENCE K1")
  var session = signed_on(["CUSTOMER>", "REFERENCE>", "{summary}\nCONFIRM>"])
  expect session.create("C1", "K1") fails Trouble { .. }
  session.sign_off()
  expect typed() == "1,C1,K1,"
}

test "only a known refusal is an answer" {
  var session =
    signed_on(["CUSTOMER>", "*** NO SUCH CUSTOMER\nOPTION>", "CUSTOMER>", "*** BUSY\nOPTION>"])
  expect session.create("C1", "K1") is none
  expect session.create("C1", "K1") fails Trouble { why: `the stock program said "*** BUSY"` }
}

const sheet = """
  ORDER 7 IS OPEN
  CUSTOMER   C1
  REFERENCE  K1 URGENT
  CHANGED BY ANN
  LINE BEANS   2 X 12 ALLOCATED 1
  1 LINES
  ACTION>
  """

test "an order is read with its lines, and with who changed it last" {
  var session = signed_on(["ORDER>", sheet])
  expect session.open(7) == Sheet {
    status: :open,
    customer: "C1",
    reference: "K1 URGENT",
    changed_by: "ANN",
    lines: [Line { product: "BEANS", pack_size: 12, packs: 2, allocated: 1 }],
  }
}

test "an order that's garbled, cut short or the wrong one isn't read" {
  (from, to) = each(
    ("ORDER 7", "ORDER 77"),
    ("OPEN", "ON HOLD"),
    ("CHANGED BY ANN\n", ""),
    ("1 LINES", "2 LINES"),
    ("1 LINES", "0 LINES"),
    ("1 LINES\n", ""),
    ("X 12", "X 0"),
    ("ALLOCATED 1", "ALLOCATED 3"),
  )

  var session = signed_on(["ORDER>", sheet.replace(from, to)])
  expect session.open(7) fails Trouble { .. }
}

test "an order that has lost any one of its rows isn't read" {
  var rows = sheet.lines().map(row => copy row)
  _ = rows.remove(each(0..rows.size - 1))
  var session = signed_on(["ORDER>", rows.join("\n")])
  expect session.open(7) fails Trouble { .. }
}

test "a line isn't confirmed if its product, pack size or quantity was misread" {
  (product, summary) = each(
    ("BEAN COMES IN PACKS OF 12", "ADD 2 PACKS OF BEANS"),
    ("BEANS COMES IN PACKS OF 24", "ADD 2 PACKS OF BEANS"),
    ("BEANS COMES IN PACKS OF 12", "ADD 22 PACKS OF BEANS"),
  )

  var session = signed_on(["PRODUCT>", "{product}\nPACKS>", "{summary}\nCONFIRM>"])
  expect session.add_line("BEANS", 12, 2) fails Trouble { .. }
  expect not typed().contains("Y")
}

test "a line counts only once it's confirmed as saved" {
  ending = each("LINE SAVED\n", "")
  var session = signed_on([
    "PRODUCT>",
    "BEANS COMES IN PACKS OF 12\nPACKS>",
    "ADD 2 PACKS OF BEANS\nCONFIRM>",
    "LINE BEANS 2 X 12 ALLOCATED 0\n{ending}ACTION>",
  ])

  if ending.is_empty() {
    expect session.add_line("BEANS", 12, 2) fails Trouble { .. }
  } else {
    expect session.add_line("BEANS", 12, 2).allocated == 0 and typed() == "A,BEANS,2,Y,"
  }
}

test "a line counts only if it's shown once, and can be read" {
  line = "LINE BEANS 2 X 12 ALLOCATED 2\n"
  shown = each("", line + line, line.replace("X", "#"))
  var session = signed_on([
    "PRODUCT>",
    "BEANS COMES IN PACKS OF 12\nPACKS>",
    "ADD 2 PACKS OF BEANS\nCONFIRM>",
    "{shown}LINE SAVED\nACTION>",
  ])

  expect session.add_line("BEANS", 12, 2) fails Trouble { .. }
}

test "a new order counts only once it's confirmed as saved" {
  ending = each("", "ORDER SAVED\n", "ORDER 7 NOT SAVED\n", "ORDER 7 SAVED\n*** DISK FULL\n")
  var session = signed_on([
    "CUSTOMER>",
    "REFERENCE>",
    "NEW ORDER FOR C1 REFERENCE K1\nCONFIRM>",
    "{ending}OPTION>",
  ])

  expect session.create("C1", "K1") fails Trouble { .. }
}

test "an order is released or canceled" {
  (status, key, verb, outcome) =
    each((Status.released, "R", "RELEASE", "RELEASED"), (:canceled, "C", "CANCEL", "CANCELED"))
  var session = signed_on(["{verb} ORDER 7\nCONFIRM>", "ORDER 7 {outcome}\nACTION>"])
  session.conclude(7, status)
  expect typed() == "{key},Y,"
}

test "a release or a cancellation counts only once it's confirmed" {
  (status, verb, right, wrong) = each(
    (Status.released, "RELEASE", "RELEASED", "CANCELED"),
    (:canceled, "CANCEL", "CANCELED", "RELEASED"),
  )

  ending = each("", "ORDER 77 {right}\n", "ORDER 7 {wrong}\n", "ORDER 7 {right}\n*** DISK FULL\n")
  var session = signed_on(["{verb} ORDER 7\nCONFIRM>", "{ending}ACTION>"])
  expect session.conclude(7, status) fails Trouble { .. }
}

test "the wrong order or action isn't confirmed" {
  var session = signed_on(["{each("RELEASE ORDER 77", "CANCEL ORDER 7")}\nCONFIRM>"])
  expect session.conclude(7, :released) fails Trouble { .. }
  expect typed() == "R,"
}

test "looking at an order reads it and goes back to the menu" {
  var session = signed_on(["ORDER>", sheet, "OPTION>"])
  expect session.look(7)?.lines
    == [Line { product: "BEANS", pack_size: 12, packs: 2, allocated: 1 }]
  session.sign_off()
  expect typed() == "3,7,X,9,"
}

test "an order is only missing if the stock program says so" {
  other = each(
    "*** ORDER IN USE\nOPTION>",
    "OPTION>",
    "*** NO SUCH ORDER\nACTION>",
    sheet.replace("1 LINES", "2 LINES"),
  )
  var session = signed_on(["ORDER>", "*** NO SUCH ORDER\nOPTION>", "ORDER>", other])
  expect session.look(7) is none
  expect session.look(7) fails Trouble { .. }
}
