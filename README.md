# Every State, Every Event
A full-screen editor for a thermostat's table of states against events. After every edit it explores the combinations of state and outputs that startup can lead to. It reports broken conditions and unhandled events, each with a shortest sequence that reproduces it, and it finds states that are unreachable or behave identically. It also saves test sequences that cover the reachable cells and their switches.

    stet build
    cp examples/thermostat.table tmp/my.table
    tmp/main tmp/my.table --tests tmp/my.csv

If the table's file isn't there, you get a new table. Every edit is saved as you make it.

    startup    │cold     │warm     │timer    │fail        │reset
    » idle     ▶purge    │· ignore │· ignore │fault       │· ignore
               │+fan     │         │         │+alarm      │
      purge    │· ignore │cooldown ▶heating  │fault       │· ignore
               │         │         │+heat    │-fan +alarm │
      heating  │· ignore │cooldown │· ignore ▶fault       │· ignore
               │         │-heat    │         │-fan +alarm │
      cooldown │purge    │· ignore │idle     │? EMPTY     │· ignore
               │         │         │-fan     │            │
    ─ Finding 1 of 5 ────────────────────── ─ Shortest sequence: 3 events ──────────
    ✗ Broken: never heat without fan        0 startup → idle []
    ✗ Broken: never fault and heat          1 cold    → purge [fan]
    ✗ Unhandled: fail in cooldown           2 timer   → heating [heat fan]
    = Identical: standby and idle           3 fail    → fault [heat alarm]
    ✓ Holds: never heating and alarm

The example has faults for you to mend. Press Tab to go to the first, and then Enter, Down, `-` and Enter to have that cell switch the heat off.

A long finding or step wraps onto indented lines, and a name is only split if it's wider than its pane.

| Key | What it does |
|-|-|
| arrows, `h` `j` `k` `l`, Page Up, Page Down | Move. In the findings, Left and Right step through a failure's sequence |
| Tab | Go round the table, the findings and the outputs |
| Enter | Edit a cell, or startup in the table's top left corner |
| `i` | Ignore the cell's event on purpose |
| `x` | Empty the cell, or remove the selected state, event, output or condition |
| `s` `e` `o` `c` | Add a state, an event, an output or a condition |
| `r` | Rename what's selected, or reword a condition |
| `m` | Merge the identical states in the selected finding |
| `u` `U` | Undo, redo |
| `t` | Save test sequences, in tests.csv unless `--tests` names another file |
| `+` | Search further, up to four times, if the search stopped early |
| `?` `q` | List the keys, quit |

## Checking a table from a build
`--check` checks the table, prints the result and ends. It needs no terminal, and never changes the table or starts a new one. Options can come in any order.

    $ tmp/main --check examples/thermostat.table
    Broken: never heat without fan
      0 startup -> idle []
      1 cold -> purge [fan]
      2 timer -> heating [heat fan]
      3 fail -> fault [heat alarm]
    Broken: never fault and heat
      0 startup -> idle []
      1 cold -> purge [fan]
      2 timer -> heating [heat fan]
      3 fail -> fault [heat alarm]
    Unhandled: fail in cooldown
      0 startup -> idle []
      1 cold -> purge [fan]
      2 warm -> cooldown [fan]
      3 fail -> ? EMPTY
    FAILED: 3 failures in 7 combinations

| The last line | Exit code | When |
|-|-|-|
| `PASSED: every condition holds and no event is unhandled` | 0 | The search finished with no failures |
| `FAILED: 3 failures in 7 combinations` | 1 | There are failures |
| `UNFINISHED: 0 failures in the first 1,600,091 combinations` | 1 | No failure was found, but the table's search or a condition's reached its limit |

Identical states, unreachable states and conditions that hold aren't printed, and don't fail the check. A search that stops early is taken as far as `+` can take it, and any condition that's still undecided is named above the last line. A table that's missing, unreadable or refused only gets its reason, on standard error, and exit code 1.

With `--tests CSV`, a check also saves the tests there as `t` does, whether the table passes or fails. If they can't be saved, the result is still printed, the reason goes to standard error, and the exit code is 1. Without `--tests`, it saves none. The table can come from a pipe, as in `--check <(git show HEAD:a.table)`.

After one SIGTERM, SIGINT or SIGHUP, a check leaves the CSV as it was or complete, leaves no other file, and ends by that signal. It finishes a save that's under way, and otherwise ends at once.

## When someone else changes the file
Within 3 seconds, the screen says `FILE CHANGED: quit and open it again to see the new table`, or NOT SAVED if you have an unsaved edit. Nothing is reloaded, and `t` saves no tests, however recent the change. Undoing the change clears the warning and allows `t`. A missing file isn't a change, and a table that came from a pipe never changes.

## Edits that can't be saved
If a save fails, or is refused because someone else has changed the file, the screen says NOT SAVED. If the program then ends, by `q`, Ctrl-C, SIGTERM or the terminal closing, it tries once more. If that fails too, it writes the table to a recovery file and prints it. The closing message names the file, or says why it couldn't be written.

For `a.table`, the recovery file is the first free one of `a.table.recovered`, `a.table.recovered-2`, `a.table.recovered-3` and so on. It's an ordinary table, and only you remove it. Opening `a.table` while any of those names is taken says so on the screen, whatever numbers are missing. If there are several, it counts them and names the one that was modified last, or in a tie the one with the higher number.

## Tables, conditions and tests
Outputs are off at power-up, and each stays as it is until a cell switches it. A cell is a next state with its switches (`fault -fan +alarm`), or `ignore`, or empty (`?`). The file is plain text, as in examples/thermostat.table, and a cell that it leaves out is empty.

A condition says what must never be true, after startup or after any event. It joins states and outputs with `and`, `or`, `not` and `without`, as in `never (heat or cool) without fan`. Mixing `or` with `and` or `without` takes parentheses.

A condition can also be about events, changes and their order. This one says that the compressor never starts unless it has rested since it last stopped, or since power-up:

    never +comp without (@rested since -comp)

| Form | It's true when |
|-|-|
| `+x` | Output `x` is on and was off at the step before, or we're in state `x` and weren't. Before startup, every output is off and we're in no state |
| `-x` | Output `x` is off and was on, or we've just left state `x` |
| `@e` | This step's event is `e`, even if it's ignored. Startup has no event |
| `A since B` | A has been true at some step, up to and including this one, that's later than the last step at which B was true. So it's false whenever B is true. If B has never been true, every step counts, startup too |

A sign goes directly before one name. `since` joins exactly two parts, which can be any conditions. Mixing it with `and`, `or`, `without` or another `since` takes parentheses, and so does a `not` in front: write `(not A) since B` or `not (A since B)`. An empty cell ends its sequence, and no condition is judged there. A shortest sequence may pass through a combination twice.

The saved tests are CSV, with a row for each step: the event, the kind of cell (`startup`, `transition`, `ignored` or `unhandled`), and the state and outputs to expect after it. An empty cell has a test of its own, which ends there and expects nothing. An output's column has its name. If that's `test`, `step`, `event`, `cell` or `state`, it gets a prefix, as in `output.state`. Saving tests replaces earlier tests or an empty file, and refuses to replace any other file.

The first tests try every reachable cell. Any after them try a switch that hasn't yet met its output the opposite way, if some sequence can arrange that. So firmware that follows the table except for one missing switch fails a test, if any sequence could show the difference.

## Limits
**The search**
- Each output can double the number of combinations, so a search stops once it has found 100,000, and the top line says UNFINISHED. Its failures are still real and shortest. But no condition is said to hold, and no tests are saved, until you let it finish with `+`, which doubles the number each time.
- `+` works four times at most, to about 1,600,000 combinations, and a search that needs more stays UNFINISHED. An edit, an undo or a redo starts a new search at 100,000, and gives four presses again.
- Each condition has that limit to itself. Toward it, a combination counts once for each way that the condition's own `since` parts can stand there, so each `since` can double the count. A condition without `since` is decided whenever the table's search finishes.
- A condition that reaches the limit unbroken is undecided, and the top line says UNFINISHED, though its number only counts the table's combinations. `+` takes it further, within the same four presses. It doesn't hold up the other findings, or `t`.
- Keys wait until a search or a save is done, even Ctrl-C. So does the FILE CHANGED line, which can then take more than 3 seconds.
- A check searches on after a failure, which can be slow.

**Tables and findings**
- A timer is only an event, and no time is measured. A condition can check that `rested` arrives between a stop and the next start, but not how long that took.
- A condition can nest about 1,000 deep.
- Each identical state is only offered with the topmost one like it.
- A finding or a step that's taller than its whole pane, which has six lines at 80 by 24, ends in `…`. A larger window shows the rest.

**The saved tests**
- Earlier tests are only known by their layout. So saving tests replaces a CSV with an added test or column of 0s and 1s, without a word. Keep your results in a copy.
- Firmware with a switch that the table lacks can still pass the tests.
- There may be more tests than the fewest possible.

**Files**
- A file that's cut inside its last cell can still be a valid table.
- No earlier versions of a table are kept.
- Two copies of this program take turns to save. Another program doesn't, so if it writes the file in the instant before a save replaces it, its change is lost. Nor can `t` see a change that comes while the tests are being written.
- A kill that can't be caught, or a folder that can't be written, leaves no recovery file.
- A recovery file doesn't get its table's permissions.
- A check doesn't look for recovery files, so it can pass a table that lacks someone's last edits.
- If a save is stopped by a kill that can't be caught, a second signal, or a signal other than SIGTERM, SIGINT and SIGHUP, it may leave a hidden file such as `.out.csv.124e433cd265dd6d.saving~`. The next save removes that.

## What's proved
These are proved for every table. src/behavior.stet says what a table means, src/changes.stet what each edit does, src/csv_format.stet what the saved tests hold, and src/firmware.stet what they have to catch. The proofs are about calls that return, so they don't rule out a panic.

**Findings.** These proofs end at the list and the steps that the screen is given. Wording, wrapping and drawing them are only tested.
- Each failure's sequence reproduces it from startup, and no shorter sequence does. Its steps are startup and then each event in turn, with the cell that it meets and the state and outputs after it.
- Once the table's search has finished, every empty cell that can be reached is on the list, and so is each state that no sequence reaches. Each condition is listed as broken or holding, except that one with `since` may be undecided. The count of reachable cells is exact.
- Finished or not, a condition that's called broken can be broken, and one that's said to hold can't, whichever forms it uses. A state that counts as reached can be reached, and one that's called unreachable can't.
- An ignored event changes nothing, and is never reported as unhandled. An empty cell ends a sequence.
- The findings are about the table as it is now, after any edit, undo or redo.

**The search's limit.** It's only tested that each combination is counted once, that a condition with `since` gets the whole limit, and that `--check` searches as far as `+` can. A slip there could give a wrong count or a needless UNFINISHED, but couldn't make a broken table pass. These are proved:
- Each of the first four times, searching further at least doubles the limit. The table's search then finishes, or at least doubles its count.
- A fifth time only shows a message. An edit, an undo or a redo allows four more.
- Neither the limit nor the table's search goes past 1,600,000 combinations plus 32 for each event.

**Edits.** Which edit a key makes, and to what, is only tested.
- Setting a cell or a condition, and adding, renaming or removing something, leave the other empty cells empty and the ignored ones ignored. The other transitions lead where they did and switch what they did, apart from an output that was removed. The one exception is that removing a state empties the cells that led to it. An add, a rename or a removal that's refused changes nothing.
- A condition only names states, events and outputs that exist, and means the same after a removal or a merge renumbers them. No two states, events or outputs have the same name, and nor do a state and an output.
- Setting startup changes nothing else.
- A merge removes whichever of its two states is further down the table, and no other. After it, every sequence from startup gives the same outputs and breaks the same conditions as before, or meets an empty cell as it did before. That no merge is refused without cause is only tested.
- Undo and redo each move by one edit, and lose no version of the table.

**Saving.** These proofs end at the text that's handed over to be written. What reaches the disk, and when, is only tested, for `--check` too.
- The saved tests are of the table as it is now, and try every reachable cell. None runs on past an empty cell. Each row of the CSV text has the kind of cell, the state and the outputs that the table gives.
- If firmware follows the table except for one missing switch, in a cell or at startup, and any sequence could show that, then it differs from the table at some step of a saved test. The order of the tests is only tested.
- `t` only saves tests after asking whether someone else has changed the table's file, and getting a no. That the answer is right, and the warning on the screen, are only tested.
- A change to the table only counts as saved once the table has been written without an error.
- The editor's last save, as it ends, tries to write a recovery file just when the latest edit can't be saved. If it reports one, that file was given the table as it is now. That every way of ending leads to this save, which name the file gets, and finding it again are only tested.
- A recovery file is only written by a call that fails if its name is taken. All other files are written by one function. That it leaves other people's alone is only tested.

**`--check`.** Reading the command line and the table's text, and what's printed, including that each failure has the screen's sequence, are only tested.
- A check only passes if no sequence breaks a condition or meets an empty cell. With `--tests`, that file must also have been written without an error.
- It only fails if the table can't be loaded, it has a failure, a search is unfinished or the tests can't be saved. Outside the proof, the exit code also isn't 0 if the result can't be printed, or a signal ends the check. What a signal leaves behind is only tested.
- It saves no file but the one that `--tests` names, and only after finding that this isn't the table's own file, with links followed. It reads no keys, and doesn't use the terminal's controls.

**Checked on every call:** the states that are offered for merging come from an unproved search, whose answer is checked each time. It's proved that if the check passes, then from the same outputs, no sequence can tell the two states' outputs apart or meet an empty cell from just one. The proofs about merges rest on this check.

**Only tested,** besides what's named above: that no identical states are missed, which of two equally short sequences a failure gets, that adding or removing a condition changes no other finding and not the saved tests, which names are accepted, that no two columns of the saved tests have one name, and the text of tables and conditions, including that a saved table reads back the same. The checks, what `--check` prints, and the screen's cells, findings and sequences are compared with a plain model on random tables. test/large.py runs the built program on 1,000 states by 50 events, and up to the search's limit, for a table and for a condition. test/check.py runs `--check` on 1,000 states and up to the table's limit. test/recovery.py closes the editor's terminal, test/pipes.py hands tables over by pipes, and test/signals.py stops a check while it searches and while it saves.
