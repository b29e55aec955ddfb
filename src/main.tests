// The example in README.md, step by step.
import server/scenarios { CommandResult, read_file, run_command }
import ./simulated { open_editor, passed, press, with_table }

const small_table: [u8] = embed "../examples/small.table"

test "the small example fails, is mended in the editor, and then passes" with scenarios {
  with_table(small_table.utf8_lossy(), () => {
    expect run_command("--check a.table") == CommandResult {
      exit_code: 1,
      stdout: """
        Broken: never heat without fan
          0 startup -> idle []
          1 cold -> heating [heat fan]
          2 warm -> idle [heat]
        FAILED: 1 failure in 3 combinations

        """,
    }

    editor = open_editor("1 failure in 3 combinations")
    press(editor, "\t\r\x1b[B-\r", "0 failures in 2 combinations")
    press(editor, "t", "saved 1 test of 4 reachable cells in tests.csv")
    editor.type_text("q")
    expect editor.wait_for_exit(5s) == 0
    expect read_file("a.table") == small_table.utf8_lossy().replace("idle -fan", "idle -heat -fan")
    expect run_command("--check a.table") == passed
    expect read_file("tests.csv") == """
      test,step,event,cell,state,heat,fan
      1,0,,startup,idle,0,0
      1,1,cold,transition,heating,1,1
      1,2,cold,ignored,heating,1,1
      1,3,warm,transition,idle,0,0
      1,4,warm,ignored,idle,0,0

      """
  })
}
