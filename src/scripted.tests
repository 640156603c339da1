// Plays a stock program from a script, to show the driver screens that the stand-in never would.
import exec { Script, ScriptStep }
import io
import ./access { Access }
import ./screen { Program }
import ./turn { Turn }

// Register its script under the name "stock".
pub fn program() -> Program { Program { command: exec.any_program("stock"), timeout: 30s } }

pub fn our_access() -> Access {
  Access { program: program(), program_id: "stock", operator: "ROBOT" }
}

pub fn our_turn() -> Turn {
  io.make_folders("/tmp")
  turn.wait_for("j", our_access().program_id)
}

// Shows the text as a terminal would, with CR LF after each line.
pub fn show(text: Str) -> ScriptStep { :stdout(text.replace("\n", "\r\n")) }

pub fn await_enter() -> ScriptStep { :read_until("\r") }

// Lets the driver sign on, and answers each Enter from then on with the next of these pages.
pub fn after_sign_on(pages: [Text]) -> Script {
  var steps: List<ScriptStep> = [show("OPERATOR> "), await_enter(), show("\nOPTION> ")]
  for page in pages { steps.append([await_enter(), show("\n{page} ")]) }
  Script { steps: steps + [:read_to_end] }
}

// Returns what was typed after signing on, with a comma for each Enter.
pub fn answers_in(input: Str) -> Text { input.trim_prefix("ROBOT\r").replace("\r", ",") }
