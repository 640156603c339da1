// An orders file that has a mistake in it is refused whole.
import server/scenarios { CommandResult, read_file, run_command, write_file }
import ./support/examples { header }
import ./support/machine { key_command, keyed, with_depot }

with scenarios

// Expects `key` to refuse the file, with nothing of it journaled or keyed.
fn expect_refused(message: Str) {
  expect run_command(key_command)
    == CommandResult { exit_code: 2, stderr: "keyonce: orders.csv: {message}\n" }
  expect keyed() == [] and read_file("j/orders.journal") is none
}

test "a file with a mistake in it is refused before anything is keyed" {
  with_depot(header + "F1,C100,RICE,1\n", () => {
    expect run_command(key_command).exit_code == 0
    (row, message) = each(
      ("F1,C100,RICE,2", "order F1 is already in the journal, with other contents"),
      ("F2,C100,RICE,0", "orders.csv: line 3: an order must have 1 to 999999 units of a product"),
    )

    write_file("orders.csv", header + "F9,C100,RICE,9\n{row}\n")
    expect run_command(key_command)
      == CommandResult { exit_code: 2, stderr: "keyonce: {message}\n" }
    expect keyed() == ["C100 released RICE:1/1"]
  })
}

test "an order that's in a file twice isn't doubled" {
  twice = "F1,C100,RICE,5\nF1,C100,BEANS,24\n"
  (rows, line) =
    each(("{twice}F2,C200,RICE,1\n{twice}", 5), ("F1,C100,RICE,5\nf1,c100, rice ,3\n", 3))

  with_depot(
    header + rows,
    () => expect_refused("line {line}: order F1 already has a row for RICE"),
  )
}

test "a file that was cut off inside its last number isn't keyed, and the whole one then is" {
  cut = header + "F1,C100,BEANS,24\nF2,C200,RICE,1\nF1,C100,RICE,3"
  with_depot(cut, () => {
    expect_refused("line 4: there's no line break at its end, so the file may have been cut off")

    write_file("orders.csv", "{cut}00\n".replace("\n", each("\n", "\r\n")))
    expect run_command(key_command).exit_code == 0
    expect keyed() == ["C100 released BEANS:2/2 RICE:300/300", "C200 released RICE:1/1"]
  })
}

test "ditto marks in a column of notes don't hide an order" {
  rows = "A,C100,RICE,1,by noon\nB,C100,RICE,2,\"\nC,C100,RICE,3,\"\n"
  with_depot(
    "order,customer,product,units,note\n{rows}",
    () => expect_refused(
      "line 3: a quoted cell has a line break and 4 or more commas, so it may hide a row"
    ),
  )
}
