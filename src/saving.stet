// Reads and writes the table's file, without overwriting what
// someone else has put there.
import file_details
import io
import ./machine { Machine }
import ./refusal { Refusal }
import ./table_file

// How long the program has to finish after a signal such as SIGTERM. A search that's under way has
// to end before the last save can start.
pub const time_to_stop = 10m

pub type Saver {
  // What the file may hold if nobody else has changed it. At first that's the table as it was read
  // and in our own layout. A failed save adds a version, as it may have taken effect.
  ours: List<Frozen<Text>>,
  // The table came from something other than a regular file, such as a pipe, a terminal or another
  // device. Reading that again wouldn't give the table, so it never counts as changed.
  is_from_stream: Bool = false,
}

// A missing file is a new table, and isn't created until that's edited.
pub fn load(path: Path) -> (Machine, Saver) {
  text = io.read_text(path) catch e {
    if e.reason is not :missing { fail unreadable(e) }
    machine = Machine.new("idle") catch _ { panic("idle is a good name") }
    return (machine, Saver { ours: [Frozen.of(table_file.write(machine))] })
  }

  machine = parse(text)
  stat = io.stat(path) catch e { fail unreadable(e) }
  is_from_stream = stat is some(source) and source.kind is not :file
  (machine, Saver { ours: [Frozen.of(text), Frozen.of(table_file.write(machine))], is_from_stream })
}

// For a table that has to be there, and won't be saved.
pub fn load_existing(path: Path) -> Machine {
  parse(io.read_text(path) catch e { fail unreadable(e) })
}

fn unreadable(error: io.Error) -> Refusal { Refusal { message: "can't read the table: {error}" } }

fn parse(text: Str) -> Machine {
  table_file.read(text) catch e {
    fail Refusal {
      message: match e {
        table_file.BadLine(line) => "line {line.number}: {line.message}"
        table_file.NoStates(_) => "the table has no state line"
      },
    }
  }
}

pub fn Saver.save(edit self, path: Path, machine: Machine) {
  claim if succeeds {
    any replace_if(to, text, _) returned _ { to == path and text == table_file.write(machine) }
  }

  text = Frozen.of(table_file.write(machine))
  replace_if(
    path,
    text.value,
    found => found is not some(held) or @is_ours(held, machine),
  ) catch e {
    match e {
      // This version wasn't written, so if it turns up in the file later, it's someone else's.
      NotOurs(_) => fail Refusal { message: "someone else has changed the file" }
      io.Error(error) => {
        @ours.push_unique(text)
        fail Refusal { message: "{error}" }
      }
    }
  }

  @ours = [text]
}

// Whether saving this table would be refused, because someone else has changed its file.
pub fn Saver.is_outdated(self, path: Path, machine: Machine) -> Bool {
  if @is_from_stream { return false }

  // Unlike `io.read`, this can't wait forever on a pipe that has taken the file's place.
  found = file_details.open_regular_file(path).read_all() catch e {
    if e.reason is :missing { return false }
    fail unreadable(e)
  }

  not @is_ours(found, machine)
}

fn Saver.is_ours(self, found: [u8], machine: Machine) -> Bool {
  @ours.any(version => version.value.bytes == found) or found == table_file.write(machine).bytes
}

// The file holds something that we may not replace.
pub data NotOurs {}

// Saves `text` if `may_replace` accepts what the file holds, which is none if it's missing.
pub fn replace_if<E>(path: Path, text: Str, may_replace: readonly fn([u8]?) -> Bool fails E) {
  io.update(path, wait: 1s, found => {
    if not may_replace(found) { fail NotOurs {} }
    copy text.bytes
  })
}
