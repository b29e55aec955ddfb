# Reviews

## 2027-01-09, at 537b23b
I found one small bug. I saw no wrong verdict, wrong sequence, panic or lost edit, apart from the known gaps below.

### Bug: a table from `<(…)` is checked, but its tests aren't saved
- **Input:** in bash, with the ticket's a.table, in a folder that can be written and has no out.csv: `tmp/main --check <(cat a.table) --tests out.csv`. A build could do this with `<(git show HEAD:a.table)`.
- **The right answer:** the PASSED line, the tests in out.csv and exit code 0. The table was read, and nothing keeps out.csv from being written. `cat a.table | tmp/main --check /dev/stdin --tests out.csv` does just that.
- **What it did:** it printed the PASSED line and `can't save tests in out.csv: "/dev/fd/63": access is denied`, saved nothing and exited with 1. A pipe that's named as /dev/fd/0 is refused the same way. Without `--tests`, the same table passes.

### Known gaps, for the owner to decide
README.md or NOTES.md gives the rule behind each of these. I tried them, and they could hurt a user.
1. **Work that's added to the saved tests can be lost with no warning.** I added a `passed` column of 1s to the CSV, and later a test of my own. Each time, `--check --tests` replaced the file, printed PASSED and didn't mention it. This used to take a press of `t`, and now any build does it.
2. **A build can take minutes to report a failure that it found at once.** With 21 outputs that are switched independently, `never o0` is broken by the first event. The check took 9 s to say so, and 153 s once ten `since` conditions were added, because it searches on to the limit. With 16 outputs, it took 1 s. A table with 21 such outputs can never pass (the open question in NOTES.md).
3. **A check says nothing about a recovery file.** a.table passed while a.table.recovered held a table with three failures. So a build can pass without someone's last edits.
4. **Two identical states can't always be merged with each other.** If a, b and c are identical and a condition names only a, the screen offers b with a and c with a, and refuses both. It never offers c with b.
5. **A file that's cut inside its last cell can pass.** Of all the ways to cut a.table short, the only harmful ones that pass turn its last cell from `waiting -fan` into `waiting`. The file has no end mark to tell by.

### What I tried
- 4,000 random tables through the built `--check --tests`, against a model of my own that judges conditions from whole runs. They had every form of condition, and names such as `since`, `state` and `startup`. The sequences, ties, counts, exit codes, CSV rows and coverage all agreed, and each printed condition read back with the same result.
- `--check` with links, hard links, pipes, devices, folders, a full or closed output, CR LF, a table twice over, its own output as input, and 30 runs saving one CSV at once.
- The editor in a real terminal: README.md's example, a merge and its undo, pastes, keys typed ahead, and 24,000 random keys at sizes from 1 by 1 to 200 by 60.
- Saving with two editors at once, with the file replaced or its folder removed, through links, with names that aren't UTF-8, and after Ctrl-C, SIGTERM, SIGINT, SIGQUIT and SIGHUP. A table's name of 250 characters leaves no room for `.recovered`. The program says so, and prints the table.
- Large input: 1,000 states by 50 events with 10 outputs (25 s, with tests), 10,000 states, 20 `since` conditions on 12 outputs (50 s), and conditions 100,000 deep (refused) and 200,000 wide.

## 2027-01-09, a second review, at ba167f2
I found no new bug. The one above is still there, and the editor has it too: after `tmp/main <(cat a.table) --tests out.csv`, `t` gives the same refusal.

### More gaps, for the owner to decide
I saw each of these. An owner could have meant them, so I don't count them as bugs, but they could hurt a user.
1. **An open editor doesn't notice that its file has changed until the next edit, and `t` saves tests of the old table.** I opened a table with `never heat without fan` and one cell, `go: a +heat +fan`. Then I took `+fan` out of the file, as a pull might, and ran `--check --tests tests.csv`, which failed the table. Five seconds later the screen still said `0 failures` and `Holds`. `t` replaced the newer tests with ones that expect the fan on, and `q` exited with 0. Nothing gave a warning, though README.md says that the screen says NOT SAVED if "someone else has changed the file".
2. **Firmware that forgets a switch can pass the saved tests.** They try every cell, but not always from outputs where its switches show. In examples/thermostat.table, take `-heat` out of reset in fault. The saved tests are the same, byte for byte, since they only try that cell with the heat already off. Yet cold, timer, fail, reset now leaves the heat on in standby.
3. **The notice can miss the newest recovery file.** After two closed terminals with unsaved edits, it named only a.table.recovered, which is the older. Once I removed that, there was no notice, and the later edit was still in a.table.recovered-2.
4. **A recovery file doesn't get its table's permissions.** A table with mode 600 got one with mode 644, which others can read.
5. **A check that's stopped while it saves leaves a hidden file,** though NOTES.md's rule 17 allows only the tests. Stopping the save of a 134 MB CSV by SIGINT, SIGTERM or SIGHUP left `.out.csv.….saving~`, of up to that size. The earlier CSV was unharmed, and the next save removed the hidden file.

### What I tried
- 800 random sessions in the built editor, against a model of my own of what each key does, with keys typed ahead. They had about 17,800 edits, including 511 merges, and 2,047 merges were refused. At each of 9,600 stops, the saved file, the count of combinations, the list of findings (identical and unreachable states too) and the selected sequence agreed.
- Tables, tests and folders that may not be written or read, with root's right to ignore file modes dropped. Also a missing folder and a limit on file size. No file was damaged, and each unsaved table was printed, with a recovery file where one could be written.
- Ctrl-Z with an unsaved edit, and then `fg`, `bg`, `kill %1`, leaving the shell or closing the terminal. Each left a recovery file.
- Editing a table with a byte-order mark or CR LF, or from a pipe. Saving tests to a pipe, the terminal or standard output. Checking tables with 14 kinds of odd space and control character.
- Conditions up to 999 deep, through an edit, a save and a fresh check. The keypad and Caps Lock in the kitty keyboard protocol, and names that aren't ASCII.
- The editor's speed on large tables. Four presses of `+` took 4 s in all, a merge among 1,000 identical states 3 s, and an edit with 20 `since` conditions on 40,000 combinations 3 s. With 1,000 states and 49,000 empty cells, keys took half a second at most, and `t` wrote 800 MB in 2 s, using 2.2 GB of memory.
