// The program's arguments, and its message if it can't do what they ask. The comments on `Options`
// are what --help prints.
import cli
import io
import system
import ./refusal { Refusal }

// Edits and checks a table of states against events. If FILE isn't there, the editor starts a new
// one.
pub data Options {
  file: cli.File,
  check: Bool,       // check FILE, print the result and end, with exit code 1 unless it passes
  tests: cli.File?,  // where the t key saves test sequences (default: tests.csv), or --check does
}

pub Options is cli.Cli { file as "FILE", tests as "--tests CSV" }

// Says why the program can't go on, and returns its exit code.
pub fn complain(refusal: Refusal) -> u8 {
  io.report(1, "everystate: {system.unquoted_line(refusal.message)}")
}
