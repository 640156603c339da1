// The orders files that several subjects' tests use, and what keying them comes to.
import ./listing { rows_in }

pub const header = "order,customer,product,units\n"

// The driver saves this order in four changes: its heading, each line, and its release.
pub const one_order: Text = header + "F1,C100,BEANS,30\nF1,C100,RICE,5\n"
pub const one_order_keyed: List<Text> = ["C100 released BEANS:2/2 RICE:5/5"]

pub const demo_depot: [u8] = embed "../../../demo/depot.json"
pub const demo_orders: [u8] = embed "../../../demo/orders.csv"

pub const demo_keyed: List<Text> = ["C100 released BEANS:2/2 RICE:5/5", "C200 released OIL:3/4"]

pub const demo_report = """
  ORDER  CUSTOMER  TAG           NUMBER  PRODUCT  ORDERED  SUPPLIED  SHORTED  UNRESOLVED  NOTE
  F1     C100      K32XC2TLVQV6  1001    BEANS         30        24        6           0  6 over whole packs of 12
  F1     C100      K32XC2TLVQV6  1001    RICE           5         5        0           0
  F2     C200      KRYW6GM2QEMQ  1002    OIL           24        18        6           0  6 out of stock
  F2     C200      KRYW6GM2QEMQ  1002    TEA           10         0        0          10  clerk: no such product
  F2     C200      KRYW6GM2QEMQ  1002    BEANS          4         0        4           0  less than a pack
  F3     C999      KPSLOWAWMS5I  -       RICE           8         0        0           8  clerk: no such customer

  PRODUCT  ORDERED  SUPPLIED  SHORTED  UNRESOLVED
  BEANS         34        24       10           0
  OIL           24        18        6           0
  RICE          13         5        0           8
  TEA           10         0        0          10

  """

// F2's rows in the demo, with this end to the one for its unknown product.
pub fn f2_rows(tea: Str) -> List<Text> {
  rows = rows_in(demo_report)
  [rows[2], "F2 C200 KRYW6GM2QEMQ 1002 TEA 10 {tea}", rows[4]]
}
