// Sample values that several modules' tests share.
import ./orders { Item, Order }
import ./progress { Entry, Step }
import ./stock { Line }

// 30 units of beans, which come in twelves, and 5 of rice, which comes singly.
pub fn order() -> Order {
  Order {
    id: "F1",
    customer: "C1",
    items: [Item { product: "BEANS", units: 30 }, Item { product: "RICE", units: 5 }],
  }
}

pub fn beans() -> Line {
  Line { product: "BEANS", pack_size: 12, packs: 2, allocated: 2 }
}

pub fn rice() -> Line {
  Line { product: "RICE", pack_size: 1, packs: 5, allocated: 3 }
}

// The steps that key the order from start to finish.
pub fn steps() -> List<Step> {
  [:begin, :open(1001), :answer(:keyed(beans())), :answer(:keyed(rice())), :finish]
}

pub fn entry_after(taken: [Step]) -> Entry {
  var entry = Entry(order())
  for step in taken { entry.apply(step) }
  entry
}
