// keyonce key ORDERS --journal FOLDER --operator NAME --run PROGRAM [-- ARG...]
// keyonce report [--open] --journal FOLDER
// keyonce hand-over|retry|write-off|reopen ID --journal FOLDER
// keyonce settle ID [--from NUMBERS] --journal FOLDER --operator NAME --run PROGRAM [-- ARG...]
//
// This file has the claims about the whole program, and passes the command line to a command.
import cli
import exec
import io
import system
import ./access { Access }
import ./clerk
import ./command_line { Options, StockOptions, read_id, read_orders }
import ./commands
import ./dialogue
import ./exit { Exit }
import ./journal
import ./keying
import ./orders { Code }
import ./progress
import ./screen { Program }
import ./settling
import ./turn

// The stock program is only changed by way of the functions whose claims say when it may be.
claim never uses dialogue.Session.create except [keying.find_or_enter]
claim never uses dialogue.Session.add_line except [keying.complete]
claim never uses dialogue.Session.conclude except [keying.complete]

// An entry only moves on by a journaled step. Only those functions take one, and keying's only as
// `key_all` allows.
claim never uses progress.Entry.apply except [journal.Journal.record, journal.replay]
claim never uses progress.Entry.read_back except [journal.replay]

claim never uses journal.Journal.record except [
  keying.find_or_enter,
  keying.complete,
  clerk.carry_out,
  settling.settle,
]

claim never uses keying.find_or_enter except [keying.key_order]
claim never uses keying.complete except [keying.key_order]
claim never uses keying.key_order except [keying.key_all]

// The journal is only cut short by the function whose claim says that it warns first.
claim never uses io.Appender.cut_to except [journal.open]

// What's cut off may be a clerk's command that kept an order from being keyed, so no run that has
// cut anything off goes on to key.
claim before keying.key_all(_, _, _, _) {
  last io.File.read_all returned contents
    and last io.Appender.cut_to(_, kept) returned _
    and kept == contents.size
}

// An order only counts as listed if `key` has journaled that.
claim never uses progress.Entry.mark_listed except [journal.replay]
claim never uses journal.Journal.record_listing except [commands.key]

// Nothing is typed but by the functions whose claims say what they type.
claim never uses screen.Screen.enter except [
  dialogue.Session.sign_on,
  dialogue.Session.search,
  dialogue.Session.create,
  dialogue.Session.open,
  dialogue.Session.pack_size,
  dialogue.Session.add_line,
  dialogue.Session.conclude,
  dialogue.Session.close,
  dialogue.Session.look,
]

claim never uses screen.Screen.enter_last except [dialogue.Session.sign_off]

claim never uses screen.Screen.send except [
  screen.Screen.first_page,
  screen.Screen.enter,
  screen.Screen.enter_last,
]

claim never uses Net except [screen.Screen.send, Net.read]
claim never uses Exec.spawn except [screen.Screen.start]

// This comes once the rest has been read, so that any mistake there is reported first, and the lock
// goes by the file that --run leads to as the run starts.
fn access_to(stock: StockOptions, operator: Code) -> Access {
  command = exec.any_program(stock.run.setting(), stock.args)
  program_id = turn.identify(stock.run.setting())
  Access { program: Program { command, timeout: stock.timeout }, program_id, operator }
}

fn run(options: Options) -> Exit {
  options.check_words()
  folder = options.journal.path()
  match options.command {
    :report(which) => commands.list(folder, only_open: which.open)
    :key(file, stock) => {
      operator = stock.read_operator()
      commands.key(folder, read_orders(file), access_to(stock, operator))
    }
    :hand_over(id) => commands.change_order(folder, read_id(id), :hand_over)
    :retry(id) => commands.change_order(folder, read_id(id), :retry)
    :write_off(id) => commands.change_order(folder, read_id(id), :write_off)
    :reopen(id) => commands.change_order(folder, read_id(id), :reopen)
    :settle(id, stock, sources) => {
      operator = stock.read_operator()
      from = sources.read_numbers()
      commands.settle(folder, read_id(id), from, access_to(stock, operator))
    }
  }
}

fn main() -> u8 {
  options = cli.read<Options>("keyonce") catch e { return cli.report(e) }
  (run(options).code) catch e {
    io.report(Exit.failed.code, "keyonce: {system.unquoted_line("{e}")}")
  }
}
