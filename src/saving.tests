// autosave.tests has the tests that save from the editor.
import ./main
import ./samples

test "disk faults never damage the file, or pass for someone else's edit" with main {
  var (machine, saver) = load("my.table")
  var versions: List<Text> = [samples.thermostat_text()]
  simulate(
    () => for event in 0..3 {
      machine.set_cell(0, event, :empty)
      versions.push(table_file.write(machine))
      saver.save("my.table", machine) catch problem {
        expect not problem.message.contains("someone else")
      }

      expect versions.any(version => Fs.files["my.table"] == version)
    }
  )
}
