# Reviews

## 2027-01-09, at 537b23b
I found one small bug. I saw no wrong verdict, wrong sequence, panic or lost edit, apart from the known gaps below.

### Bug: a table from `<(…)` is checked, but its tests aren't saved
- **Input:** in bash, with the ticket's a.table, in a folder that can be written and has no out.csv: `tmp/main --check <(cat a.table) --tests out.csv`. A build could do this with `<(git show HEAD:a.table)`.
- **The right answer:** the PASSED line, the tests in out.csv and exit code 0. The table was read, and nothing keeps out.csv from being written. `cat a.table | tmp/main --check /dev/stdin --tests out.csv` does just that.
- **What it did:** it printed the PASSED line and `can't save tests in out.csv: "/dev/fd/63": access is denied`, saved nothing and exited with 1. A pipe that's named as /dev/fd/0 is refused the same way. Without `--tests`, the same table passes.

### Known gaps, for the owner to decide
README.md or NOTES.md gives the rule behind each of these. I tried them, and they could hurt a user.
1. **Work that's added to the saved tests can be lost with no warning.** I added a `passed` column of 1s to the CSV, and later a test of my own. Each time, `--check --tests` replaced the file, printed PASSED and didn't mention it. This used to take a press of `t`, and now any build does it.
2. **A build can take minutes to report a failure that it found at once.** With 21 outputs that are switched independently, `never o0` is broken by the first event. The check took 9 s to say so, and 153 s once ten `since` conditions were added, because it searches on to the limit. With 16 outputs, it took 1 s. A table with 21 such outputs can never pass (the open question in NOTES.md).
3. **A check says nothing about a recovery file.** a.table passed while a.table.recovered held a table with three failures. So a build can pass without someone's last edits.
4. **Two identical states can't always be merged with each other.** If a, b and c are identical and a condition names only a, the screen offers b with a and c with a, and refuses both. It never offers c with b.
5. **A file that's cut inside its last cell can pass.** Of all the ways to cut a.table short, the only harmful ones that pass turn its last cell from `waiting -fan` into `waiting`. The file has no end mark to tell by.

### What I tried
- 4,000 random tables through the built `--check --tests`, against a model of my own that judges conditions from whole runs. They had every form of condition, and names such as `since`, `state` and `startup`. The sequences, ties, counts, exit codes, CSV rows and coverage all agreed, and each printed condition read back with the same result.
- `--check` with links, hard links, pipes, devices, folders, a full or closed output, CR LF, a table twice over, its own output as input, and 30 runs saving one CSV at once.
- The editor in a real terminal: README.md's example, a merge and its undo, pastes, keys typed ahead, and 24,000 random keys at sizes from 1 by 1 to 200 by 60.
- Saving with two editors at once, with the file replaced or its folder removed, through links, with names that aren't UTF-8, and after Ctrl-C, SIGTERM, SIGINT, SIGQUIT and SIGHUP. A table's name of 250 characters leaves no room for `.recovered`. The program says so, and prints the table.
- Large input: 1,000 states by 50 events with 10 outputs (25 s, with tests), 10,000 states, 20 `since` conditions on 12 outputs (50 s), and conditions 100,000 deep (refused) and 200,000 wide.
