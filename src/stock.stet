// Orders as the stock program shows them. It counts in packs, where field orders count in units.
import ./orders { Item, Units }

// `allocated` is how many of the packs were in stock. The others aren't put on back order.
pub data Line { product: Text, pack_size: Units, packs: Units, allocated: Int }
  where 0 <= allocated <= packs

// Whether this is the line that the driver would key for the item, whatever was in stock. It goes
// by the line's own pack size, since the product's may have changed since.
pub fn Line.is_for(self, item: Item) -> Bool {
  // It's no more than was ordered, and another pack would be too much.
  claim result
    == (@product == item.product and @packs * @pack_size <= item.units < (@packs + 1) * @pack_size)

  @product == item.product and @packs == item.units / @pack_size
}

pub type Status = open | released | canceled

// The whole of an order.
pub data Sheet {
  status: Status,
  customer: Text,
  reference: Text,
  changed_by: Text,
  lines: List<Line>,
}
