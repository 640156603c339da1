// How a command ends. std/cli also exits with 2, for a command line that it can't read.

pub table Exit | code: u8 {
  done         | 0
  needs_clerk  | 1
  failed       | 2
  unfinished   | 3
}
