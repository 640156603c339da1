// Checks that no word of the command line is passed over. std/cli reads an operand the same way on
// either side of --, and lets a flag be repeated even with `reject_repeats`.

pub type Mistake = repeated(option: Text) | spare(word: Text) | after_dashes(operand: Text)

Mistake is Shown {
  fn text(self) -> Text {
    problem = match self {
      :repeated(option) => "{option} was given twice"
      :spare(word) => "\"{word}\" is a word too many. The stock program's arguments go after --"
      :after_dashes(operand) => "\"{operand}\" has to come before --"
    }

    "{problem} (see --help)"
  }
}

// `words` is a command line that std/cli has accepted, so a word before -- is an option if it
// begins with two dashes. `stock_args` has the operands that came after the command's own.
pub fn check(words: [Text], stock_args: [Text]) {
  dashes = words.find("--") else words.size
  var options = Set<Text>()
  for word in words[..dashes] {
    (name, _) = word.cut('=')
    if name.starts_with("--") and not options.add(name) { fail Mistake.repeated(name) }
  }

  after = words[min(dashes + 1, words.size)..]
  if stock_args.size > after.size { fail Mistake.spare(stock_args[0]) }

  // An id or a file that begins with a dash has to follow --. Any other could be the first of
  // several, as in `-- van*.csv`, and the stock program would be given the rest.
  if 0 < stock_args.size < after.size and not after[0].starts_with("-") {
    fail Mistake.after_dashes(after[0])
  }
}
