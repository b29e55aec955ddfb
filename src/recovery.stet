// Recovery files, which keep a table that couldn't be saved in its own file.
import io
import system
import ./machine { Machine }
import ./refusal { Refusal }
import ./table_file

// Writes the table under the first free recovery name beside its own file, and returns that.
pub fn write(table_path: Path, machine: Machine) -> Path {
  claim if succeeds {
    any io.save_new(to, text, _) returned _ {
      to == result and text == table_file.write(machine).bytes
    }
  }

  claim before io.save_new(to, _, _) {
    any recovery_path(beside, _) returned name { beside == table_path and to == name }
  }

  text = table_file.write(machine)
  var number = 1
  loop {
    path = recovery_path(table_path, number)

    // There's no later try, so this waits for as long as another copy is writing the same name.
    io.save_new(path, text) catch e {
      if e.reason is not :exists { fail Refusal { message: "{e}" } }
      number += 1
      continue
    }

    return path
  }
}

// What to tell someone who opens the table, if it has recovery files. `folder` is the table's.
pub fn notice(table_path: Path, folder: Path) -> Text? {
  names = find(table_path, folder)
  newest = try names.last()
  match names.size {
    1 => "found {newest}, which may have unsaved edits"
    count => "found {count} recovery files, and the newest is {newest}"
  }
}

// Returns the names of the table's recovery files, with the newest last. Failures are passed over,
// such as a name that's too long, since they mustn't keep the table shut.
fn find(table_path: Path, folder: Path) -> List<system.FileName> {
  // The listing only suggests numbers to look up, so that `recovery_path` alone says which names
  // count. The first needs no listing.
  var numbers = Set.of([1])
  for name in io.list_names(folder) catch _ { [] } {
    if name.cut_last('-') is (stem, some(digits)) and stem.ends_with(".recovered") {
      if digits.to_int() is some(number) and number > 1 { numbers.add(number) }
    }
  }

  var found = List<(system.FileTime, Int)>()
  for number in numbers {
    stat = io.stat_no_follow(recovery_path(table_path, number)) catch _ { continue }
    if stat is some(file) { found.push((file.modified, number)) }
  }

  found.sorted().filter_map(((_, number)) => recovery_path(table_path, number).name())
}

fn recovery_path(table_path: Path, number: Int) -> Path {
  if number == 1 { "{table_path}.recovered" } else { "{table_path}.recovered-{number}" }
}
