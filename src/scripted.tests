// Plays a stock program from a script, to show the driver screens that the stand-in never would.
import exec { ScriptStep }
import io
import ./screen { Program }

// Register its script under the name "stock".
pub fn program() -> Program { Program { command: exec.any_program("stock"), timeout: 30s } }

pub fn lock() -> io.File { io.open_to_write("lock") }

// Shows the text as a terminal would, with CR LF after each line.
pub fn show(text: Str) -> ScriptStep { :stdout(text.replace("\n", "\r\n")) }

pub fn await_enter() -> ScriptStep { :read_until("\r") }
