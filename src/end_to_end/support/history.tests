// Journals that older builds wrote, byte for byte, and the stock orders that go with them.
import server/scenarios { write_file }
import /src/orders
import /src/stockroom/depot { Line, Quantity, Status }
import ./examples { header }
import ./machine { change_records, with_depot }

// A journal, and the stock orders that a clerk has keyed or finished by hand since, by their
// numbers.
pub data History { journal: Text, keyed_by_hand: List<(Int, depot.Order)> = [] }

// Starts from that history, with an orders file that has no orders.
pub fn with_history(history: History, scene: fn()) {
  with_depot(header, () => {
    write_file("j/orders.journal", history.journal)
    change_records((edit depot) => depot.orders = Map.of_pairs(history.keyed_by_hand))
    scene()
  })
}

pub fn clerks_order(reference: Str, status: Status, lines: [Line]) -> depot.Order {
  depot.Order { customer: "C100", reference, changed_by: "ANN", status, lines: copy lines }
}

pub fn rice(packs: Quantity, allocated: Int) -> Line {
  Line { product: "RICE", pack_size: 1, packs, allocated }
}

fn beans(packs: Quantity) -> Line {
  Line { product: "BEANS", pack_size: 12, packs, allocated: packs }
}

// As an older build wrote it, with no record of a listing.
pub const old_journal = """
  2afa1266 \{"orders":[\{"id":"F1","customer":"C100","items":[\{"product":"RICE","units":5}]}]}
  d7df6736 \{"step":["F1","begin"]}
  8654d3d1 \{"step":["F1",\{"open":1001}]}
  8e4e1927 \{"step":["F1",\{"answer":\{"keyed":\{"product":"RICE","pack_size":1,"packs":5,"allocated":5}}}]}
  0af049c7 \{"step":["F1","finish"]}

  """

// As the build before the clerk's commands wrote it. F4 is pending, and the others need a clerk.
pub const unclosed_journal = """
  fd8bea62 \{"orders":[\{"id":"F1","customer":"C100","items":[\{"product":"BEANS","units":30},\{"product":"RICE","units":5}]},\{"id":"F2","customer":"C200","items":[\{"product":"OIL","units":24},\{"product":"TEA","units":10},\{"product":"BEANS","units":4}]},\{"id":"F3","customer":"C999","items":[\{"product":"RICE","units":8}]},\{"id":"F4","customer":"C100","items":[\{"product":"RICE","units":2}]}]}
  d7df6736 \{"step":["F1","begin"]}
  8654d3d1 \{"step":["F1",\{"open":1001}]}
  6a49a182 \{"step":["F1",\{"leave":"edited"}]}
  a041b5c6 \{"step":["F2","begin"]}
  7e67a15d \{"step":["F2",\{"open":1002}]}
  add973de \{"step":["F2",\{"answer":\{"keyed":\{"product":"OIL","pack_size":6,"packs":4,"allocated":3}}}]}
  ece6c107 \{"step":["F2",\{"answer":"unknown_product"}]}
  173a28e4 \{"step":["F2",\{"answer":"under_one_pack"}]}
  b73a2509 \{"step":["F2","finish"]}
  3be4f9a9 \{"step":["F3","begin"]}
  9a342ea7 \{"step":["F3",\{"leave":"unknown_customer"}]}
  4f7c1026 \{"step":["F4","begin"]}
  c8a77abd \{"step":["F4",\{"open":1003}]}
  79e99b8b \{"listed":["F1","F2","F3"]}

  """

pub const unclosed_history = History {
  journal: unclosed_journal,
  keyed_by_hand: [
    (1001, clerks_order(orders.tag_for("F1"), :released, [beans(3), rice(5, allocated: 2)])),
    (1005, clerks_order("PO 5", :open, [rice(3, allocated: 3)])),
    (1006, clerks_order("PO 6", :canceled, [rice(3, allocated: 3)])),
    (
      1007,
      clerks_order("PO 7", :released, [
        rice(1, allocated: 1),
        Line { product: "SALT", pack_size: 10, packs: 2, allocated: 2 },
        rice(2, allocated: 1),
      ]),
    ),
  ],
}

// As the build before `reopen` wrote it. F1 is settled from 1006 and 1007, F2 is written off, F4 is
// handed over, and F5 is finished.
pub const closed_journal = """
  09233f19 \{"orders":[\{"id":"F1","customer":"C100","items":[\{"product":"BEANS","units":30},\{"product":"RICE","units":5}]},\{"id":"F2","customer":"C200","items":[\{"product":"OIL","units":24},\{"product":"TEA","units":10},\{"product":"BEANS","units":4}]},\{"id":"F4","customer":"C100","items":[\{"product":"RICE","units":2}]},\{"id":"F5","customer":"C100","items":[\{"product":"RICE","units":7}]}]}
  d7df6736 \{"step":["F1","begin"]}
  8654d3d1 \{"step":["F1",\{"open":1001}]}
  6a49a182 \{"step":["F1",\{"leave":"edited"}]}
  a041b5c6 \{"step":["F2","begin"]}
  7e67a15d \{"step":["F2",\{"open":1002}]}
  add973de \{"step":["F2",\{"answer":\{"keyed":\{"product":"OIL","pack_size":6,"packs":4,"allocated":3}}}]}
  ece6c107 \{"step":["F2",\{"answer":"unknown_product"}]}
  173a28e4 \{"step":["F2",\{"answer":"under_one_pack"}]}
  b73a2509 \{"step":["F2","finish"]}
  4f7c1026 \{"step":["F4","begin"]}
  d4d95c49 \{"step":["F5","begin"]}
  27f5cc5c \{"step":["F5",\{"open":1003}]}
  9a2d4736 \{"step":["F5",\{"answer":\{"keyed":\{"product":"RICE","pack_size":1,"packs":7,"allocated":7}}}]}
  ca492351 \{"step":["F5","finish"]}
  5c82c457 \{"listed":["F1","F2","F5"]}
  ffc25f84 \{"step":["F4",\{"leave":"handed_over"}]}
  b5b49564 \{"step":["F1",\{"close":\{"settled":[[1006,1007],[0,7]]}}]}
  7c8dd7c4 \{"step":["F2",\{"close":"written_off"}]}
  e43ea332 \{"listed":["F1","F2","F4"]}

  """

pub const closed_history = History {
  journal: closed_journal,
  keyed_by_hand: [
    (1001, clerks_order(orders.tag_for("F1"), :released, [beans(2)])),
    (1006, clerks_order("PO 6", :released, [rice(5, allocated: 5)])),
    (1007, clerks_order("PO 7", :released, [rice(2, allocated: 2)])),
  ],
}

// As a build that could retry a reopened order wrote it. F3 was settled and reopened. F6 was
// written off, reopened and retried.
pub const retried_journal = """
  f535813d \{"orders":[\{"id":"F3","customer":"C999","items":[\{"product":"RICE","units":8}]},\{"id":"F6","customer":"C999","items":[\{"product":"RICE","units":2}]}]}
  3be4f9a9 \{"step":["F3","begin"]}
  9a342ea7 \{"step":["F3",\{"leave":"unknown_customer"}]}
  a3478eb9 \{"step":["F6","begin"]}
  770cfd98 \{"step":["F6",\{"leave":"unknown_customer"}]}
  a151af34 \{"listed":["F3","F6"]}
  729124e2 \{"step":["F3",\{"close":\{"settled":[[1003],[5]]}}]}
  844a9fa7 \{"step":["F3","reopen"]}
  7a5a23b0 \{"step":["F6",\{"close":"written_off"}]}
  99652cb4 \{"step":["F6","reopen"]}
  80400612 \{"step":["F6","retry"]}

  """

// As a build that only warned of a second entry wrote it. F1, F3, F4 and F7 were each begun twice
// in a row, and F6 before and after a retry.
pub const twice_begun_journal = """
  d4df4038 \{"orders":[\{"id":"F1","customer":"C100","items":[\{"product":"BEANS","units":30},\{"product":"RICE","units":5}]},\{"id":"F3","customer":"C999","items":[\{"product":"RICE","units":8}]},\{"id":"F4","customer":"C100","items":[\{"product":"RICE","units":2}]},\{"id":"F5","customer":"C100","items":[\{"product":"RICE","units":7}]},\{"id":"F6","customer":"C999","items":[\{"product":"RICE","units":1}]},\{"id":"F7","customer":"C100","items":[\{"product":"RICE","units":3}]}]}
  d7df6736 \{"step":["F1","begin"]}
  d7df6736 \{"step":["F1","begin"]}
  94e17c3f \{"step":["F1",\{"open":1002}]}
  0f3cace3 \{"step":["F1",\{"answer":\{"keyed":\{"product":"BEANS","pack_size":12,"packs":2,"allocated":2}}}]}
  8e4e1927 \{"step":["F1",\{"answer":\{"keyed":\{"product":"RICE","pack_size":1,"packs":5,"allocated":5}}}]}
  0af049c7 \{"step":["F1","finish"]}
  3be4f9a9 \{"step":["F3","begin"]}
  3be4f9a9 \{"step":["F3","begin"]}
  9a342ea7 \{"step":["F3",\{"leave":"unknown_customer"}]}
  4f7c1026 \{"step":["F4","begin"]}
  4f7c1026 \{"step":["F4","begin"]}
  d4d95c49 \{"step":["F5","begin"]}
  a3478eb9 \{"step":["F6","begin"]}
  770cfd98 \{"step":["F6",\{"leave":"unknown_customer"}]}
  594c7ffa \{"listed":["F1","F3","F6"]}
  80400612 \{"step":["F6","retry"]}
  a3478eb9 \{"step":["F6","begin"]}
  38e2c2d6 \{"step":["F7","begin"]}
  38e2c2d6 \{"step":["F7","begin"]}
  fd1c58a3 \{"step":["F7",\{"leave":"handed_over"}]}
  7befdead \{"step":["F7",\{"close":"written_off"}]}

  """
