// everystate FILE [--check] [--tests CSV]
//
// Edits and checks the table of states against events that's kept in FILE.
import cli
import io
import ./check
import ./command_line { Options, complain }
import ./editor
import ./saving

// Every write first looks at what the file holds, or else only takes a name that's free.
claim never uses files except [files.read, saving.replace_if, io.save_new]

fn main() -> u8 {
  options = cli.read<Options>("everystate") catch e { return cli.report(e) }
  if options.check { return check.run(options) }
  ending = editor.run(options) catch refusal { return complain(refusal) }
  match ending {
    :quit => 0
    :interrupted => 130  // as a shell reports Ctrl-C
  }
}
