import server/scenarios { read_file, run_command, write_file }

const records = `{"customers":["C1"],"products":{"BEANS":{"pack_size":12,"packs_in_stock":3}}}`

// Types each word and then Enter, and returns what was shown.
fn session(arguments: Str, words: Str) -> Text {
  shown = run_command(arguments, input: words.replace(" ", "\r") + "\r").stdout
  shown.replace("\u{1b}[1m", "").replace("\u{1b}[0m", "").replace("\r", "")
}

fn with_depot(scene: fn()) {
  scenarios.run(main, autostart: false, files: [("d/depot.json", records)], scene)
}

test "a line gets what's in stock, and the order says who changed it last" with scenarios {
  with_depot(() => {
    expect session("d", "ann 1 C1 R1 Y 9").contains("ORDER 1001 SAVED")
    expect session("d", "bo 3 1001 A BEANS 5 Y R Y X 9").contains("5 X 12 ALLOCATED 3\nLINE SAVED")
    expect session("d", "cy 3 1001 X 9").contains("""
      ORDER 1001 IS RELEASED
      CUSTOMER   C1
      REFERENCE  R1
      CHANGED BY BO
      LINE BEANS                5 X 12 ALLOCATED 3
      1 LINES
      """)
  })
}

test "deleting a line or canceling its order frees its stock" with scenarios {
  with_depot(() => {
    _ = session("d", "ann 1 C1 R1 Y 1 C1 R2 Y 3 1001 A BEANS 3 Y {each("D BEANS Y", "C Y")} X 9")
    expect session("d", "ann 3 1002 A BEANS 3 Y X 9").contains("ALLOCATED 3")
  })
}

test "a cut saves the order without confirming it, and it can be keyed twice" with scenarios {
  with_depot(() => {
    expect session("d --cut 1", "ann 1 C1 R1 Y 9").ends_with("CONFIRM> Y\n")
    expect session("d", "ann 1 C1 R1 Y 2 R1 9")
      .contains("ORDER 1001 FOR C1\nORDER 1002 FOR C1\n2 FOUND")
  })
}

test "a product that was removed by hand is an error" with scenarios {
  with_depot(() => {
    _ = session("d", "ann 1 C1 R1 Y 3 1001 A BEANS 1 Y X 9")
    saved = read_file("d/depot.json") else panic("it was saved")
    write_file("d/depot.json", saved.replace(`"BEANS":`, `"PEAS":`))
    expect run_command("d", input: "ann\r3\r1001\rC\rY\r").exit_code == 2
  })
}

test "a cut has to come after at least one save" with scenarios {
  with_depot(() => {
    command = "d --cut {each(Int.min_value(), -1, 0)}"
    expect run_command(command, input: "ann\r1\rC1\rR1\rY\r9\r").exit_code == 2
    expect read_file("d/depot.json") == records
  })
}
