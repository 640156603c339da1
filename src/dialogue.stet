// The stock program's dialogue, as SCREENS.md gives it. No other module knows its wording.
//
// Any screen that isn't exactly as expected is Trouble, and is never taken for an answer.
//
// Each pub function claims all that it may type, and at which prompts. It begins at a menu, with a
// key that confirms nothing. src/main.stet claims that no other code types.
import ./access { Access }
import ./orders { Code, Units }
import ./screen { Page, Screen, Trouble }
import ./stock { Line, Sheet, Status }
import ./turn { Turn }

// `page` is what the program shows now. It's none if the last answer got no prompt.
pub type Session { screen: Screen, page: Page? = none }

spec fn is_first() -> Bool { Screen.enter never called }

spec fn is_at(prompt: Str) -> Bool { last Screen.enter returned page and page.prompt == prompt }

// The latest answer led to this prompt, and to a page that has this line and no refusal.
spec fn has_just_shown(wanted: [u8], prompt: Str) -> Bool {
  last Screen.enter returned page
    and page.prompt == prompt
    and page.lines.any(line => line.bytes == wanted)
    and every line in page.lines { not line.starts_with("***") }
}

fn unexpected(page: Page) -> Trouble {
  said = page.lines.first_where(line => line.starts_with("***"))
  if said is some(refusal) {
    return Trouble { why: "the stock program said \"{refusal}\"" }
  }

  Trouble { why: "the stock program showed an unexpected screen, ending in {page.prompt}>" }
}

fn Session.enter(edit self, answer: Str) -> Page {
  @page = none
  page = @screen.enter(answer)
  @page = page
  page
}

// Types the answer, and expects this prompt next, with no refusal.
fn Session.enter_expecting(edit self, answer: Str, next_prompt: Str) -> Page {
  expect_prompt(@enter(answer), next_prompt)
}

fn expect_prompt(take page: Page, prompt: Str) -> Page {
  if page.prompt != prompt or page.lines.any(line => line.starts_with("***")) {
    fail unexpected(page)
  }

  page
}

// Types the last field of a change, and confirms it only if the program has read it all as it was
// meant. A reference that lost a character could never be found again.
fn Session.confirm(edit self, answer: Str, summary: Str, next_prompt: Str) -> Page {
  page = @enter_expecting(answer, "CONFIRM")
  if not page.lines.any(line => line == summary) { fail unexpected(page) }
  @enter_expecting("Y", next_prompt)
}

pub fn Session.sign_on(access: Access, turn: Turn) -> Session {
  claim before Screen.enter(_, answer) {
    is_first()
      and answer == access.operator
      and last Screen.first_page returned page
      and page.prompt == "OPERATOR"
  }

  var session = Session { screen: Screen.start(access.program, turn) }
  _ = expect_prompt(session.screen.first_page(), "OPERATOR")
  _ = session.enter_expecting(access.operator, "OPTION")
  session
}

// Anywhere but the menu, it isn't safe to type, so it just hangs up.
pub fn Session.sign_off(take self) {
  claim before Screen.enter_last(_, answer) {
    answer == "9" and (old self).page is some(shown) and shown.prompt == "OPTION"
  }

  var Session { screen, page } = take self
  if page is some(shown) and shown.prompt == "OPTION" { screen.enter_last("9") }
  screen.hang_up()
}

const menu: Text = "1 NEW ORDER  2 FIND ORDERS  3 AMEND ORDER  9 SIGN OFF"

// The page is the whole answer to a search for this tag, and has nothing else on it but the menu.
spec fn says_absent(lines: [Text], tag: Str) -> Bool {
  said = lines.filter(line => line != "" and line != menu)
  said.size == 2 and said[0] == "ORDERS WITH REFERENCE {tag}" and said[1] == "0 FOUND"
}

// Returns the orders in a search's results, or none unless the list is whole and is for this tag.
// Any other line might be a garbled order or refusal, wherever it is.
fn read_search(lines: [Text], tag: Str) -> List<Int>? {
  claim (result is some(numbers) and numbers.is_empty()) == says_absent(lines, tag)

  said = lines.filter(line => line != "" and line != menu)
  if said.size < 2 or said[0] != "ORDERS WITH REFERENCE {tag}" { return none }
  rows = said[1..said.size - 1]
  if said[said.size - 1] != "{rows.size} FOUND" { return none }

  var numbers = List<Int>()
  for row in rows {
    ["ORDER", number, "FOR", _] = row.words().list() else return none
    numbers.push(try number.to_int())
  }

  numbers
}

// Returns the numbers of all the orders that have this tag.
pub fn Session.search(edit self, tag: Str) -> List<Int> {
  claim before Screen.enter(_, answer) {
    (is_first() and answer == "2") or (is_at("REFERENCE") and answer == tag)
  }

  // An order only counts as absent if the tag was the last thing typed, and the answer said so.
  claim if succeeds and result.is_empty() {
    last Screen.enter(_, typed) returned page
      and typed == tag
      and page.prompt == "OPTION"
      and says_absent(page.lines, tag)
  }

  _ = @enter_expecting("2", "REFERENCE")
  page = @enter_expecting(tag, "OPTION")
  read_search(page.lines, tag) else fail unexpected(page)
}

// Enters an order with no lines, and returns its number, or none if there's no such customer.
pub fn Session.create(edit self, customer: Code, tag: Str) -> Int? {
  claim before Screen.enter(_, answer) {
    (is_first() and answer == "1")
      or (is_at("CUSTOMER") and answer == customer)
      or (is_at("REFERENCE") and answer == tag)
      or (has_just_shown("NEW ORDER FOR {customer} REFERENCE {tag}", "CONFIRM") and answer == "Y")
  }

  _ = @enter_expecting("1", "CUSTOMER")
  asked = @enter(customer)
  if asked.prompt == "OPTION" and asked.lines.has("*** NO SUCH CUSTOMER") { return none }
  _ = expect_prompt(asked, "REFERENCE")

  page = @confirm(tag, "NEW ORDER FOR {customer} REFERENCE {tag}", "OPTION")
  for line in page.lines {
    if line.words().list() is ["ORDER", digits, "SAVED"] and digits.to_int() is some(number) {
      return number
    }
  }

  fail unexpected(page)
}

fn read_units(word: Str) -> Units? { Units.of(try word.to_int()) }

fn read_line(text: Str) -> Line? {
  ["LINE", product, count, "X", size, "ALLOCATED", in_stock] = text.words().list() else return none
  (packs, pack_size, allocated) =
    (try read_units(count), try read_units(size), try in_stock.to_int())
  if 0 <= allocated <= packs { Line { product, pack_size, packs, allocated } } else { none }
}

// Returns none unless the whole order is there, and it's the one with this number.
fn read_sheet(shown: [Text], number: Int) -> Sheet? {
  // Its last editor is the one on the screen, and it has every line down to a count that agrees.
  claim if result is some(sheet) {
    any top in 0..shown.size - 4 - sheet.lines.size {
      shown[top].starts_with("ORDER {number} IS ")
        and shown[top + 3].strip_prefix("CHANGED BY") is some(name)
        and name.trim() == sheet.changed_by
        and shown[top + 4 + sheet.lines.size] == "{sheet.lines.size} LINES"
        and every at, line in sheet.lines { read_line(shown[top + 4 + at]) == line }
    }
  }

  heading = "ORDER {number} IS "
  top = try shown.find_where(line => line.starts_with(heading))
  [status, customer, reference, changed_by, ..] = shown[top..] else return none
  var sheet = Sheet {
    status: try Status.from_name(status.trim_prefix(heading).lower_ascii()),
    customer: (try customer.strip_prefix("CUSTOMER")).trim(),
    reference: (try reference.strip_prefix("REFERENCE")).trim(),
    changed_by: (try changed_by.strip_prefix("CHANGED BY")).trim(),
    lines: [],
  }

  for row in shown[top + 4..] {
    if row == "{sheet.lines.size} LINES" { return sheet }
    sheet.lines.push(try read_line(row))
  }

  none
}

// Asks to amend the order, and returns whatever the program says to that.
fn Session.ask_for_order(edit self, number: Int) -> Page {
  _ = @enter_expecting("3", "ORDER")
  @enter("{number}")
}

fn expect_sheet(take asked: Page, number: Int) -> Sheet {
  page = expect_prompt(asked, "ACTION")
  read_sheet(page.lines, number) else fail unexpected(page)
}

// Opens the order for amending. Nobody else can change it until `close`.
pub fn Session.open(edit self, number: Int) -> Sheet {
  claim before Screen.enter(_, answer) {
    (is_first() and answer == "3") or (is_at("ORDER") and answer == "{number}")
  }

  claim if succeeds {
    last Screen.enter returned page and read_sheet(page.lines, number) == result
  }

  expect_sheet(@ask_for_order(number), number)
}

// Begins a line, and returns the product's pack size, or none if there's no such product.
fn Session.enter_product(edit self, product: Code) -> Units? {
  _ = @enter_expecting("A", "PRODUCT")
  asked = @enter(product)
  if asked.prompt == "ACTION" and asked.lines.has("*** NO SUCH PRODUCT {product}") { return none }

  page = expect_prompt(asked, "PACKS")
  sizes =
    page.lines.filter_map(line => read_units(try line.strip_prefix("{product} COMES IN PACKS OF ")))
  [size] = sizes else fail unexpected(page)
  size
}

// Returns the product's pack size, or none if there's no such product. The order isn't changed.
pub fn Session.pack_size(edit self, product: Code) -> Units? {
  claim before Screen.enter(_, answer) {
    (is_first() and answer == "A")
      or (is_at("PRODUCT") and answer == product)
      or (is_at("PACKS") and answer == "")
  }

  size = try @enter_product(product)
  _ = @enter_expecting("", "ACTION")
  size
}

spec fn has_just_shown_pack_size(product: Code, pack_size: Units) -> Bool {
  last Screen.enter returned page and any line in page.lines {
    line.strip_prefix("{product} COMES IN PACKS OF ") is some(size) and size.to_int() == pack_size
  }
}

// Adds a line to the open order, and returns it as it was saved.
pub fn Session.add_line(edit self, product: Code, pack_size: Units, packs: Units) -> Line {
  claim before Screen.enter(_, answer) {
    (is_first() and answer == "A")
      or (is_at("PRODUCT") and answer == product)
      or (is_at("PACKS") and has_just_shown_pack_size(product, pack_size) and answer == "{packs}")
      or (has_just_shown("ADD {packs} PACKS OF {product}", "CONFIRM") and answer == "Y")
  }

  claim if succeeds {
    has_just_shown("LINE SAVED", "ACTION")
      and last Screen.enter returned page
      and page.lines.any(row => read_line(row) == result)
  }

  if @enter_product(product) != pack_size {
    fail Trouble { why: "product {product} changed while it was being keyed" }
  }

  page = @confirm("{packs}", "ADD {packs} PACKS OF {product}", "ACTION")
  [line] = page.lines.filter_map(row => read_line(row)) else fail unexpected(page)
  if not page.lines.has("LINE SAVED") { fail unexpected(page) }
  line
}

// Releases the open order to the warehouse, or cancels it.
pub fn Session.conclude(edit self, number: Int, status: Status) {
  require status is not :open
  claim before Screen.enter(_, answer) {
    if status is :released {
      (is_first() and answer == "R")
        or (has_just_shown("RELEASE ORDER {number}", "CONFIRM") and answer == "Y")
    } else {
      (is_first() and answer == "C")
        or (has_just_shown("CANCEL ORDER {number}", "CONFIRM") and answer == "Y")
    }
  }

  claim if succeeds and status is :released { has_just_shown("ORDER {number} RELEASED", "ACTION") }
  claim if succeeds and status is :canceled { has_just_shown("ORDER {number} CANCELED", "ACTION") }

  (key, verb) = if status is :released { ("R", "RELEASE") } else { ("C", "CANCEL") }
  page = @confirm(key, "{verb} ORDER {number}", "ACTION")
  if not page.lines.has("ORDER {number} {status.name.upper_ascii()}") { fail unexpected(page) }
}

pub fn Session.close(edit self) {
  claim before Screen.enter(_, answer) { is_first() and answer == "X" }

  _ = @enter_expecting("X", "OPTION")
}

// Reads the order and leaves it again. Returns none if there's no such order.
//
// It can't just call `open`, for which a missing order is trouble. That opens a number that the
// program has just given, while this takes one from a clerk, who may have mistyped it.
pub fn Session.look(edit self, number: Int) -> Sheet? {
  claim before Screen.enter(_, answer) {
    (is_first() and answer == "3")
      or (is_at("ORDER") and answer == "{number}")
      or (is_at("ACTION") and answer == "X")
  }

  claim if succeeds and result is some(sheet) {
    any Screen.enter(_, typed) returned page {
      typed == "{number}" and read_sheet(page.lines, number) == sheet
    }
  }

  asked = @ask_for_order(number)
  if asked.prompt == "OPTION" and asked.lines.has("*** NO SUCH ORDER") { return none }

  sheet = expect_sheet(asked, number)
  @close()
  sheet
}
