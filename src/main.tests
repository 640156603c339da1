// These tests run the real driver and the real stand-in together, on a simulated machine.
import json
import server/scenarios { CommandResult, read_file, run_command, write_file }
import ./stockroom/depot { Depot }
import ./stockroom/main as stockroom

const demo_depot: [u8] = embed "../demo/depot.json"
const demo_orders: [u8] = embed "../demo/orders.csv"

const header = "order,customer,product,units\n"
const key_command = "key orders.csv --journal j --operator robot --run stockroom -- d"

fn with_depot(orders_file: [u8], scene: fn()) {
  scenarios.run(
    main,
    autostart: false,
    files: [("d/depot.json", demo_depot), ("orders.csv", orders_file)],
    other_programs: _ => stockroom.main(),
    scene,
  )
}

fn records() -> Depot {
  json.decode<Depot>(read_file("d/depot.json") else panic("it's there"))
}

// What's really in the stock program, with a line for each order.
fn keyed() -> List<Text> {
  records().orders.map((_, order) => {
    lines = order.lines.map(line => " {line.product}:{line.allocated}/{line.packs}")
    "{order.customer} {order.status.name}{lines.join("")}"
  })
}

const demo_keyed: List<Text> = ["C100 released BEANS:2/2 RICE:5/5", "C200 released OIL:3/4"]

const demo_report = """
  ORDER  CUSTOMER  TAG           NUMBER  PRODUCT  ORDERED  SUPPLIED  SHORTED  UNRESOLVED  NOTE
  F1     C100      K32XC2TLVQV6  1001    BEANS         30        24        6           0  6 over whole packs of 12
  F1     C100      K32XC2TLVQV6  1001    RICE           5         5        0           0
  F2     C200      KRYW6GM2QEMQ  1002    OIL           24        18        6           0  6 out of stock
  F2     C200      KRYW6GM2QEMQ  1002    TEA           10         0        0          10  clerk: no such product
  F2     C200      KRYW6GM2QEMQ  1002    BEANS          4         0        4           0  less than a pack
  F3     C999      KPSLOWAWMS5I  -       RICE           8         0        0           8  clerk: no such customer

  PRODUCT  ORDERED  SUPPLIED  SHORTED  UNRESOLVED
  BEANS         34        24       10           0
  OIL           24        18        6           0
  RICE          13         5        0           8
  TEA           10         0        0          10

  """

test "orders are keyed and listed, and running it again changes nothing" with scenarios {
  with_depot(demo_orders, () => {
    for command in [key_command, key_command, "report --journal j"] {
      expect run_command(command) == CommandResult { exit_code: 1, stdout: demo_report }
      expect keyed() == demo_keyed
    }
  })
}

test "an order in which nothing can be keyed is canceled" with scenarios {
  with_depot(header + "F1,C100,BEANS,11\n", () => {
    expect run_command(key_command).exit_code == 0
    expect keyed() == ["C100 canceled"]
  })
}

test "a file with a mistake in it is refused before anything is keyed" with scenarios {
  with_depot(header + "F1,C100,RICE,1\n", () => {
    expect run_command(key_command).exit_code == 0
    (row, message) = each(
      ("F1,C100,RICE,2", "order F1 is already in the journal, with other contents"),
      ("F2,C100,RICE,0", "orders.csv: line 3: an order must have 1 to 999999 units of a product"),
    )

    write_file("orders.csv", header + "F9,C100,RICE,9\n{row}\n")
    expect run_command(key_command)
      == CommandResult { exit_code: 2, stderr: "keyonce: {message}\n" }
    expect keyed() == ["C100 released RICE:1/1"]
  })
}

test "a journal that's missing or damaged isn't reported as empty" with scenarios {
  with_depot(demo_orders, () => {
    expect run_command("report --journal j") == CommandResult {
      exit_code: 2,
      stderr: "keyonce: \"j/orders.journal\": no such file or folder\n",
    }

    write_file("j/orders.journal", "00000000 \{\"\n00000000 \{\"\n")
    expect run_command(each("report --journal j", key_command))
      == CommandResult { exit_code: 2, stderr: "keyonce: the journal is damaged at line 1\n" }
  })
}
