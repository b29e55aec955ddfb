# Every State, Every Event
This program helps a firmware team find the mistakes in a thermostat's logic. You write that logic as a table of states against events, along with conditions that must never be true, such as heating without the fan.

After every edit, the program explores the combinations of state and outputs that startup can lead to. It reports each broken condition and each event that nobody has handled, with a shortest sequence of events that gets there. It also finds states that can't be reached or that behave identically, and it saves test sequences to run on the real firmware. You can use it as a full-screen editor, or as a check in a build.

## An example
A table is a text file. This one, examples/small.table, forgets to switch the heat off when the room is warm:

    events cold warm
    outputs heat fan
    startup idle

    never heat without fan

    state idle
      cold: heating +heat +fan
      warm: ignore

    state heating
      cold: ignore
      warm: idle -fan

Build the program, and check a copy of that table:

    $ stet build
    $ cp examples/small.table tmp/my.table
    $ tmp/main --check tmp/my.table
    Broken: never heat without fan
      0 startup -> idle []
      1 cold -> heating [heat fan]
      2 warm -> idle [heat]
    FAILED: 1 failure in 3 combinations

Each step gives an event, the state that it leads to and the outputs that are then on. To mend the table, open it in the editor:

    $ tmp/main tmp/my.table --tests tmp/my.csv

The screen shows the same failure, and marks the cells on the way to it with `▶`. These are its main parts:

    startup   │cold       │warm
    » idle    ▶heating    │· ignore
              │+heat +fan │
      heating │· ignore   ▶idle
              │           │-fan
    ─ Finding 1 of 1 ────────────────────── ─ Shortest sequence: 2 events ──────────
    ✗ Broken: never heat without fan        0 startup → idle []
                                            1 cold    → heating [heat fan]
                                            2 warm    → idle [heat]

1. Press Tab to go to the failure, and Enter to edit the last cell in its sequence.
2. Press Down, `-` and Enter to have that cell switch the heat off. The top line now says `0 failures in 2 combinations`.
3. Press `t` to save the tests, and `q` to quit. The edit was saved as you made it.

The table now passes, and the tests say what the firmware should do at each step:

    $ tmp/main --check tmp/my.table
    PASSED: every condition holds and no event is unhandled
    $ cat tmp/my.csv
    test,step,event,cell,state,heat,fan
    1,0,,startup,idle,0,0
    1,1,cold,transition,heating,1,1
    1,2,cold,ignored,heating,1,1
    1,3,warm,transition,idle,0,0
    1,4,warm,ignored,idle,0,0

For more practice, examples/thermostat.table has three failures to mend and two states to merge.

## Tables and conditions
Outputs are off at power-up, and each stays as it is until a cell switches it. A cell is a next state with its switches (`fault -fan +alarm`), or `ignore`, or empty (`?`). An empty cell means that nobody has decided what happens, so reaching one is a failure. A cell that the file leaves out is empty.

A condition says what must never be true, after startup or after any event. It joins states and outputs with `and`, `or`, `not` and `without`, as in `never (heat or cool) without fan`. Mixing `or` with `and` or `without` takes parentheses.

A condition can also be about events, changes and their order. This one says that the compressor never starts unless it has rested since it last stopped, or since power-up:

    never +comp without (@rested since -comp)

| Form | It's true when |
|-|-|
| `+x` | Output `x` is on and was off at the step before, or we're in state `x` and weren't. Before startup, every output is off and we're in no state |
| `-x` | Output `x` is off and was on, or we've just left state `x` |
| `@e` | This step's event is `e`, even if it's ignored. Startup has no event |
| `A since B` | A has been true at some step, up to and including this one, that's later than the last step at which B was true. So it's false whenever B is true. If B has never been true, every step counts, startup too |

A sign goes directly before one name. `since` joins exactly two parts, which can be any conditions. Mixing it with `and`, `or`, `without` or another `since` takes parentheses, and so does a `not` in front: write `(not A) since B` or `not (A since B)`. An empty cell ends its sequence, and no condition is judged there. A shortest sequence may pass through a combination twice.

## The editor
`tmp/main FILE` opens a table, or starts a new one if the file isn't there. Every edit is saved as you make it. A long finding or step wraps onto indented lines, and a name is only split if it's wider than its pane.

| Key | What it does |
|-|-|
| arrows, `h` `j` `k` `l`, Page Up, Page Down | Move. In the findings, Left and Right step through a failure's sequence |
| Tab | Go round the table, the findings and the outputs |
| Enter | Edit a cell, or startup in the table's top left corner |
| `i` | Ignore the cell's event on purpose |
| `x` | Empty the cell, or remove the selected state, event, output or condition |
| `s` `e` `o` `c` | Add a state, an event, an output or a condition |
| `r` | Rename what's selected, or reword a condition |
| `m` | Merge the identical states in the selected finding |
| `u` `U` | Undo, redo |
| `t` | Save test sequences, in tests.csv unless `--tests` names another file |
| `+` | Search further, up to four times, if the search stopped early |
| `?` `q` | List the keys, quit |

### When someone else changes the file
Within 3 seconds, the screen says `FILE CHANGED: quit and open it again to see the new table`, or NOT SAVED if you have an unsaved edit. Nothing is reloaded, and `t` saves no tests, however recent the change. Undoing the change clears the warning and allows `t`. A missing file isn't a change, and a table that came from a pipe never changes.

### Edits that can't be saved
If a save fails, or is refused because someone else has changed the file, the screen says NOT SAVED. If the program then ends, by `q`, Ctrl-C, SIGTERM or the terminal closing, it tries once more. If that fails too, it writes the table to a recovery file and prints it. The closing message names the file, or says why it couldn't be written.

For `a.table`, the recovery file is the first free one of `a.table.recovered`, `a.table.recovered-2`, `a.table.recovered-3` and so on. It's an ordinary table, and only you remove it. Opening `a.table` while any of those names is taken says so on the screen, whatever numbers are missing. If there are several, it counts them and names the one that was modified last, or in a tie the one with the higher number.

## Checking a table from a build
`tmp/main --check FILE` checks the table, prints each failure with its sequence, and ends. It needs no terminal, and never changes the table or starts a new one. Options can come in any order.

| The last line | Exit code | When |
|-|-|-|
| `PASSED: every condition holds and no event is unhandled` | 0 | The search finished with no failures |
| `FAILED: 3 failures in 7 combinations` | 1 | There are failures |
| `UNFINISHED: 0 failures in the first 1,600,091 combinations` | 1 | No failure was found, but the table's search or a condition's reached its limit |

Identical states, unreachable states and conditions that hold aren't printed, and don't fail the check. A search that stops early is taken as far as `+` can take it, and any condition that's still undecided is named above the last line. A table that's missing, unreadable or refused only gets its reason, on standard error, and exit code 1.

With `--tests CSV`, a check also saves the tests there as `t` does, whether the table passes or fails. If they can't be saved, the result is still printed, the reason goes to standard error, and the exit code is 1. Without `--tests`, it saves none. The table can come from a pipe, as in `--check <(git show HEAD:a.table)`.

After one SIGTERM, SIGINT or SIGHUP, a check leaves the CSV as it was or complete, leaves no other file, and ends by that signal. It finishes a save that's under way, and otherwise ends at once.

## The saved tests
The saved tests are CSV, with a row for each step: the event, the kind of cell (`startup`, `transition`, `ignored` or `unhandled`), and the state and outputs to expect after it. An empty cell has a test of its own, which ends there and expects nothing. An output's column has its name. If that's `test`, `step`, `event`, `cell` or `state`, it gets a prefix, as in `output.state`. Saving tests replaces earlier tests or an empty file, and refuses to replace any other file.

The first tests try every reachable cell. Any after them try a switch that hasn't yet met its output the opposite way, if some sequence can arrange that. So firmware that follows the table except for one missing switch fails a test, if any sequence could show the difference.

## Limits
**The search**
- Each output can double the number of combinations, so a search stops once it has found 100,000, and the top line says UNFINISHED. Its failures are still real and shortest. But no condition is said to hold, and no tests are saved, until you let it finish with `+`, which doubles the number each time.
- `+` works four times at most, to about 1,600,000 combinations, and a search that needs more stays UNFINISHED. An edit, an undo or a redo starts a new search at 100,000, and gives four presses again.
- Each condition has that limit to itself. Toward it, a combination counts once for each way that the condition's own `since` parts can stand there, so each `since` can double the count. A condition without `since` is decided whenever the table's search finishes.
- A condition that reaches the limit unbroken is undecided, and the top line says UNFINISHED, though its number only counts the table's combinations. `+` takes it further, within the same four presses. It doesn't hold up the other findings, or `t`.
- Keys wait until a search or a save is done, even Ctrl-C. So does the FILE CHANGED line, which can then take more than 3 seconds.
- A check searches on after a failure, which can be slow.

**Tables and findings**
- A timer is only an event, and no time is measured. A condition can check that `rested` arrives between a stop and the next start, but not how long that took.
- A condition can nest about 1,000 deep.
- Each identical state is only offered with the topmost one like it.
- A finding or a step that's taller than its whole pane, which has six lines at 80 by 24, ends in `…`. A larger window shows the rest.

**The saved tests**
- Earlier tests are only known by their layout. So saving tests replaces a CSV with an added test or column of 0s and 1s, without a word. Keep your results in a copy.
- Firmware with a switch that the table lacks can still pass the tests.
- There may be more tests than the fewest possible.

**Files**
- A file that's cut inside its last cell can still be a valid table.
- No earlier versions of a table are kept.
- Two copies of this program take turns to save. Another program doesn't, so if it writes the file in the instant before a save replaces it, its change is lost. Nor can `t` see a change that comes while the tests are being written.
- A kill that can't be caught, or a folder that can't be written, leaves no recovery file.
- A recovery file doesn't get its table's permissions.
- A check doesn't look for recovery files, so it can pass a table that lacks someone's last edits.
- If a save is stopped by a kill that can't be caught, a second signal, or a signal other than SIGTERM, SIGINT and SIGHUP, it may leave a hidden file such as `.out.csv.124e433cd265dd6d.saving~`. The next save removes that.

## What's proved
The compiler proves everything in this section for every table. The proofs are about calls that return, so they don't rule out a crash. What they mean by a table, an edit, the CSV and faulty firmware is written out in behavior.stet, changes.stet, csv_format.stet and firmware.stet, in src/.

**Findings**
- Each failure's sequence reproduces it from startup, and no shorter sequence does. Each step has the state and the outputs that the table gives.
- A condition that's said to hold can't be broken, and a state that's called unreachable can't be reached.
- Once the table's search has finished, the findings have every empty cell that can be reached and every state that can't. Each condition is broken or holds, except that one with `since` may be undecided. The count of reachable cells is exact.
- An ignored event changes nothing, and is never reported as unhandled.
- The findings are about the table as it is now, after any edit, undo or redo.
- Each of the first four presses of `+` at least doubles the search's limit, and a fifth only shows a message. An edit, an undo or a redo allows four more. The table's search never goes past 1,600,000 combinations plus 32 for each event.

**Edits**
- Setting a cell, a condition or startup changes nothing else. Nor does adding, renaming or removing something, except that a removed output loses its switches, and the cells that led to a removed state become empty. If one of those three is refused, the table stays as it was.
- A condition only names things that exist, and means the same after a removal or a merge. No two events have the same name, and nor do any two of the states and outputs.
- Undo and redo each move by one edit, and lose no version of the table.

**Saving**
- The CSV that's handed over to be written is for the table as it is now. Its tests try every reachable cell, none goes on past an empty cell, and each row has what the table gives.
- Firmware that follows the table except for one missing switch fails one of those tests, if any sequence could show the difference.
- `t` only saves tests if it has looked for someone else's change to the table's file, and the answer was no.
- An edit only counts as saved once the table has been written without an error. The editor's last save either leaves the latest edit saved, or tries to write that table to a recovery file, by a call that fails if the name is taken.

**`--check`**
- A check only passes if no sequence breaks a condition or meets an empty cell, and any tests that were asked for have been written without an error.
- It only gives a failing result if the table can't be loaded, it has a failure, a search is unfinished or the tests can't be saved.
- It saves no file but the one that `--tests` names, and only after finding that this isn't the table's own. It reads no keys.

## What's checked on every call
The search for identical states isn't proved, so the program checks its answer each time, and panics if that's wrong. These are proved of any answer that passes the check:
- From the same outputs, no sequence can tell the two states' outputs apart, or meet an empty cell from just one of them.
- A merge removes the lower of the two states, and no other. Every sequence from startup then gives the same outputs and breaks the same conditions as before, or meets an empty cell as it did before.

## What's only tested
Everything else is only tested. That includes:
- **The screen and the printed report:** how findings are worded, wrapped and drawn, what each key does, and that a check prints the screen's sequences.
- **Reading and writing text:** the command line, which names are accepted, that a saved table reads back the same, and that no two columns of the CSV have one name.
- **The search:** that each combination is counted once, which of two equally short sequences a failure gets, that one condition never affects another finding or the tests, that a condition with `since` gets the whole limit, and that a check searches as far as `+` can.
- **Identical states:** that none are missed, and that no merge is refused without cause.
- **Files:** what reaches the disk and when, that someone else's change is noticed and their files are left alone, the FILE CHANGED and NOT SAVED lines, and the order of the saved tests.
- **Endings:** that every way of ending leads to the last save, how recovery files are named and found, and what a signal or a closed pipe does to the files and the exit code.

The tests compare the findings, the screen and `--check` with a plain model on random tables, and run the program on a simulated machine. The scripts in test/ run the built program on 1,000 states by 50 events, up to the search's limit, and with real terminals, pipes and signals.

To check all of this yourself, run `stet prove --thorough` and `stet test --thorough --scripts`.
