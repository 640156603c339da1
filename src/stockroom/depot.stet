// The stand-in's records, in FOLDER/depot.json. It shares no code with the driver.
import io
import json { Json }

pub type Count = Int where 0 <= it
pub type Quantity = Int where 1 <= it <= 999_999

pub data Product { pack_size: Quantity, packs_in_stock: Count }

pub data Line { product: Text, pack_size: Quantity, packs: Quantity, allocated: Count }
  where allocated <= packs

pub type Status = open | released | canceled

pub data Order {
  customer: Text,
  reference: Text,
  changed_by: Text,
  status: Status = :open,
  lines: List<Line> = [],
}

pub data Depot {
  customers: List<Text>,
  products: Map<Text, Product>,
  orders: Map<Int, Order> = Map(),
  is_index_damaged: Bool = false,  // Makes every search fail.
}

pub Depot is Json

// The file was edited by hand, and something that's in use was removed.
pub data Missing { what: Text }

Missing is Shown {
  fn text(self) -> Text { "depot.json has no {@what}" }
}

const first_order_number = 1001

pub fn load(folder: Path) -> Depot { json.decode_strict<Depot>(io.read("{folder}/depot.json")) }

// Saves a change durably. Several operators may be signed on at once.
pub fn change(folder: Path, apply: fn(edit Depot) fails Missing) {
  _lock = io.lock("{folder}/depot.lock")
  var depot = load(folder)
  apply(edit depot)
  io.save("{folder}/depot.json", json.encode(depot))
}

pub fn Depot.order(self, number: Int) -> edit Order fails Missing {
  @orders.get(number) else fail Missing { what: "order {number}" }
}

// Returns the order's number. Nothing stops two orders from having the same reference.
pub fn Depot.add_order(edit self, take order: Order) -> Int {
  number = first_order_number + @orders.size
  @orders[number] = order
  number
}

// Takes as many of the packs from stock as it has.
pub fn Depot.add_line(edit self, number: Int, code: Str, packs: Quantity) -> Line {
  edit order = @orders.get(number) else fail Missing { what: "order {number}" }
  edit product = @products.get(code) else fail Missing { what: "product {code}" }
  allocated = min(packs, product.packs_in_stock)
  product.packs_in_stock -= allocated
  line = Line { product: code, pack_size: product.pack_size, packs, allocated }
  order.lines.push(line)
  line
}

// Removes the order's lines for this product, and puts their packs back in stock.
pub fn Depot.delete_lines(edit self, number: Int, code: Str) {
  edit order = @orders.get(number) else fail Missing { what: "order {number}" }
  edit product = @products.get(code) else fail Missing { what: "product {code}" }
  for line in order.lines {
    if line.product == code { product.packs_in_stock += line.allocated }
  }

  order.lines.retain(line => line.product != code)
}

// A canceled order gives up its stock.
pub fn Depot.set_status(edit self, number: Int, status: Status) {
  edit order = @orders.get(number) else fail Missing { what: "order {number}" }
  order.status = status
  if status is not :canceled { return }
  for edit line in order.lines {
    edit product = @products.get(line.product) else fail Missing { what: "product {line.product}" }
    product.packs_in_stock += line.allocated
    line.allocated = 0
  }
}
