// The command line, and every check on it. The comments on its types and fields are what --help
// prints.
import cli
import io
import ./orders { Code, Order, read_code }
import ./progress { Numbers }

// Keys field orders into the stock program, once only.
pub data Options {
  journal: cli.File,  // the folder that holds the journal
  command: Action,
}

pub type Action =
  // key a CSV file's orders, and any that are unfinished
  | key(orders: cli.File, StockOptions)
  | report(Reporting)    // list every order in the journal
  | hand_over(id: Text)  // leave a pending order for a clerk
  | retry(id: Text)      // have the next run key an order whose customer was unknown
  | write_off(id: Text)  // close an order's clerk rows as shorted
  // close an order's clerk rows by reading what was really sent
  | settle(id: Text, StockOptions, Sources)
  | reopen(id: Text)  // undo an order's settle or write-off

pub data StockOptions {
  run: cli.Setting,        // the stock program
  operator: Text,          // the name to sign on with, which nobody else should use
  timeout: Timeout = 30s,  // how long the stock program may take to answer
  // the stock program's arguments. An id or a file that begins with a dash goes ahead of them
  args: List<Text>,
}

pub data Sources {
  from: Text?,  // the stock orders to read, as in 1001,1007, if not the order's own
}

pub data Reporting {
  open: Bool,  // list only the orders that have unresolved units
}

pub type Timeout = Duration where it > 0s, "must be more than 0s"

pub Options is cli.Cli { journal as "--journal FOLDER", command as "COMMAND" }

StockOptions is cli.Cli {
  run as "--run PROGRAM", operator as "--operator NAME", args as "ARGS AFTER -- "
}

Sources is cli.Cli { from as "--from NUMBERS" }

pub type WordMistake = repeated(option: Text) | spare(word: Text) | after_dashes(operand: Text)

WordMistake is Shown {
  fn text(self) -> Text {
    problem = match self {
      :repeated(option) => "{option} was given twice"
      :spare(word) => "\"{word}\" is a word too many. The stock program's arguments go after --"
      :after_dashes(operand) => "\"{operand}\" has to come before --"
    }

    "{problem} (see --help)"
  }
}

pub type BadNumbers = malformed | repeated(text: Text)

BadNumbers is Shown {
  fn text(self) -> Text {
    match self {
      :malformed => "--from must be numbers with commas between them, as in 1001,1007"
      :repeated(text) => "--from repeats a number: {text}"
    }
  }
}

pub data BadFile { name: Text, problem: Text }

BadFile is Shown {
  fn text(self) -> Text { "{@name}: {@problem}" }
}

// The operands that came after the command's own.
fn Action.stock_args(self) -> [Text] {
  match self {
    :key(_, stock) | :settle(_, stock, _) => stock.args
    :report(_) | :hand_over(_) | :retry(_) | :write_off(_) | :reopen(_) => []
  }
}

// Checks that no word is passed over. std/cli reads an operand the same way on either side of --,
// and lets a flag be repeated even with `reject_repeats`.
pub fn Options.check_words(self) {
  words = Env.args().map(word => "{word}")
  stock_args = @command.stock_args()

  // std/cli has accepted these words, so one before -- is an option if it begins with two dashes.
  dashes = words.find("--") else words.size
  var options = Set<Text>()
  for word in words[..dashes] {
    (name, _) = word.cut('=')
    if name.starts_with("--") and not options.add(name) { fail WordMistake.repeated(name) }
  }

  after = words[min(dashes + 1, words.size)..]
  if stock_args.size > after.size { fail WordMistake.spare(stock_args[0]) }

  // An id or a file that begins with a dash has to follow --. Any other could be the first of
  // several, as in `-- van*.csv`, and the stock program would be given the rest.
  if 0 < stock_args.size < after.size and not after[0].starts_with("-") {
    fail WordMistake.after_dashes(after[0])
  }
}

pub fn read_orders(file: cli.File) -> List<Order> {
  text = io.read_text(file.path())
  orders.parse(text) catch e { fail BadFile { name: file.text(), problem: "{e}" } }
}

pub fn read_id(text: Str) -> Code { read_code(text, "an order's id") }

pub fn StockOptions.read_operator(self) -> Code { read_code(@operator, "--operator") }

// Returns none if there's no --from.
pub fn Sources.read_numbers(self) -> Numbers? {
  text = try @from
  numbers = text.split(',').map(digits => {
    if digits.to_u64() is some(wide) and Int.of(wide) is some(number) { return number }
    fail BadNumbers.malformed
  })

  Numbers.of(numbers.sorted()) else fail BadNumbers.repeated(text)
}
