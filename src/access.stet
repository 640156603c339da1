// All that a command needs to get into the stock program.
import ./orders { Code }
import ./screen { Program }

// `program_id` comes from `turn.identify`, and names the program's lock. `operator` is the name to
// sign on with.
pub data Access { program: Program, program_id: Text, operator: Code }
