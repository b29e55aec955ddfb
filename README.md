# Every State, Every Event
A full-screen editor for a thermostat's table of states against events. After every edit it explores the combinations of state and outputs that startup can lead to. It reports broken conditions and unhandled events, each with a shortest sequence that reproduces it, and it finds states that are unreachable or behave identically. It also saves test sequences that cover the reachable cells.

    stet build
    cp examples/thermostat.table tmp/my.table
    tmp/main tmp/my.table --tests tmp/my.csv

If the table's file isn't there, you get a new table. Every edit is saved as you make it.

    startup    │cold     │warm     │timer    │fail        │reset
    » idle     ▶purge    │· ignore │· ignore │fault       │· ignore
               │+fan     │         │         │+alarm      │
      purge    │· ignore │cooldown ▶heating  │fault       │· ignore
               │         │         │+heat    │-fan +alarm │
      heating  │· ignore │cooldown │· ignore ▶fault       │· ignore
               │         │-heat    │         │-fan +alarm │
      cooldown │purge    │· ignore │idle     │? EMPTY     │· ignore
               │         │         │-fan     │            │
    ─ Finding 1 of 5 ────────────────────── ─ Shortest sequence: 3 events ──────────
    ✗ Broken: never heat without fan        0 startup → idle []
    ✗ Broken: never fault and heat          1 cold    → purge [fan]
    ✗ Unhandled: fail in cooldown           2 timer   → heating [heat fan]
    = Identical: standby and idle           3 fail    → fault [heat alarm]
    ✓ Holds: never heating and alarm

The example has faults for you to mend. Press Tab to go to the first, and then Enter, Down, `-` and Enter to have that cell switch the heat off.

| Key | What it does |
|-|-|
| arrows, `h` `j` `k` `l`, Page Up, Page Down | Move. In the findings, Left and Right step through a failure's sequence |
| Tab | Go round the table, the findings and the outputs |
| Enter | Edit a cell, or startup in the table's top left corner |
| `i` | Ignore the cell's event on purpose |
| `x` | Empty the cell, or remove the selected state, event, output or condition |
| `s` `e` `o` `c` | Add a state, an event, an output or a condition |
| `r` | Rename what's selected, or reword a condition |
| `m` | Merge the identical states in the selected finding |
| `u` `U` | Undo, redo |
| `t` | Save test sequences, in tests.csv unless `--tests` names another file |
| `+` | Search further, if the search stopped early |
| `?` `q` | List the keys, quit |

## Tables, conditions and tests
Outputs are off at power-up, and each stays as it is until a cell switches it. A cell is a next state with its switches (`fault -fan +alarm`), or `ignore`, or empty (`?`). The file is plain text, as in examples/thermostat.table, and a cell that it leaves out is empty.

A condition says what must never be true, after startup or after any event. It joins states and outputs with `and`, `or`, `not` and `without`, as in `never (heat or cool) without fan`. Mixing `or` with `and` or `without` takes parentheses.

The saved tests are CSV, with a row for each step: the event, the kind of cell (`startup`, `transition`, `ignored` or `unhandled`), and the state and outputs to expect after it. An empty cell has a test of its own, which ends there and expects nothing.

Each output can double the number of combinations, so a search stops once it has found 100,000, and the top line says UNFINISHED. Its failures are still real and shortest. But no condition is said to hold, and no tests are saved, until you let it finish with `+`, which doubles the number each time.

## What's proved
These are proved for every table, against the meaning of a table that src/behavior.stet gives.
- Each failure's sequence reproduces it from startup, and no shorter sequence does.
- A search that finishes finds every condition that can be broken and every empty cell that can be reached. A condition that's said to hold can't be broken, and a state that's said to be unreachable can't be reached.
- An ignored event changes nothing, and is never reported as unhandled. An empty cell ends a sequence.
- After a merge, every sequence from startup gives the same outputs as before, or meets an empty cell as it did before.
- The planned test sequences try every reachable cell.
- The failures, verdicts and identical states are about the table that they're kept with, which is the one on the screen.

**Checked on every call:** the states that are offered for merging come from an unproved search, whose answer is checked each time. It's proved that if the check passes, then from the same outputs, no sequence can tell the two states' outputs apart or meet an empty cell from just one. The proof about merges rests on this check.

**Only tested:** that no identical states are missed, that a merge leaves the conditions' verdicts alone, reading and writing tables and conditions, the other edits, undo, the rows of the CSV file, saving, and the screen and its keys. The checks are also compared with a plain model on thousands of random tables, and test/large.py runs the built program on 1,000 states by 50 events, and on 262,144 combinations.
