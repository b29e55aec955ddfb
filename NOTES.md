# Notes

## Open questions about the spec
None.

## Rules that must always hold
1. Every failure comes with a sequence that reproduces it from startup, and no shorter sequence does, whichever forms its condition uses. The screen and `--check` give it the same sequence.
2. If the program says that a condition holds, or that no event is unhandled, then no sequence of events shows otherwise.
3. An empty cell ends a sequence, and reaching one is a failure. It's never taken for an event that we ignore on purpose: not on the screen, in the file, in the checks or in the tests.
4. Two states are offered for merging only if no sequence can tell their outputs apart, and merging them doesn't change what the thermostat does. They're compared from the same outputs, for every setting of those, even one that neither is reached with. They may have empty cells, if exactly the same sequences run into one from both.
5. The saved tests try every cell that can be reached, and expect what the table says. Firmware that follows the table except for one missing switch fails one of them, if any sequence could show the difference.
6. What I see is about the table as it is now, and not as it was before my last edit.
7. My edits aren't lost. If the program gets the chance to end and can write beside my table, my last edit is in the table's file or in a recovery file. Keeping it replaces no file but my own table, and overwrites nobody else's edit, unless another program writes that in the instant before the save.
8. Wrapping loses no part of a finding or a step that fits its pane.
9. Conditions only watch. For the same presses of `+`, adding or removing one never changes another's verdict or sequence, the unhandled, unreachable and identical findings, or the saved tests.
10. A condition means the same after it's saved and opened again, and after any rename, removal or merge that's allowed. So the same sequences break it.
11. A check never changes the table's file, and writes no file but the tests that I asked for. One SIGTERM, SIGINT or SIGHUP leaves those as they were or complete, and leaves no other file.
12. `t` never saves tests while the table's file holds someone else's change. It looks last thing before it writes them.

## Other rules that a user would notice
**Names and conditions**
- Names are C identifiers, other than ignore, never, and, or, not and without. A state and an output can't share one, but an event can share with either. After `@` a name is the event's, and anywhere else in a condition it's the state's or the output's.
- `since` is only the joining word where it follows a whole part, so it can be a name too. `A since not B` needs no parentheses, as it can only be read one way.
- A state, an output or an event that a condition names, in any form, can't be removed, and nor can the state that startup leads to.

**Findings and the screen**
- An empty cell in an unreachable state isn't a failure. It's drawn as empty, and counted in that state's finding.
- Of two sequences that are equally short, a failure gets the one whose events come first in the table.
- States aren't compared while the table has no outputs, and a row that's all empty isn't offered for merging.
- A merge is refused if a condition names, in any form, either state, or a state that some sequence leads to from just one of them.
- An edit that leaves the table as it was starts no new search.
- At the search's limit, the list of keys leaves out `+`.
- A step that's too long for one line gives up the padding that lines up the arrows. A name that's nearly as wide as its pane gives up its indent, and may be parted from its brackets.
- The findings and steps around the selected one are shown whole or not at all, so a pane can have blank lines while there's more to see.

**The table's file**
- A file with no startup line starts in its first state. The file has no comments, and an edit rewrites it in the program's own layout. It isn't touched if nothing is edited, and if it has been removed, the next save creates it again.
- A save follows a link to the table, and keeps the file's permissions.
- Putting back an earlier version of the file counts as someone else's change. So does a change of layout alone. Saving the very table that's on the screen, in the program's own layout, doesn't, and my next edit is saved over it.
- While the file can't be read, FILE CHANGED neither comes nor goes, and `t` saves nothing and says why.
- While the screen says NOT SAVED, the save is tried again every 2 seconds.

**Recovery files**
- An edit that has been saved gets no recovery file, even if someone else changes the table's file afterwards.
- The notice about a recovery file stays until the first key other than Ctrl-L. In a folder that can't be listed, only the name without a number is looked for. A name that can't be looked up isn't counted.
- A folder or a broken link takes up a recovery file's name, as any file does, and the notice counts it. A link has its own time, and not its target's. If the table was opened through a link, the recovery file goes beside the link.

**Saved tests**
- A test for switches takes a shortest way to its first one, and goes on for as long as some event shows another that's untried.
- Startup's switches count too. A table with no events gets one test, of startup alone, if that switches an output on, and otherwise none.
- Tests are never saved in the table's own file, by any name or link, even before that file exists. A link to any other file is followed.

**Checks and exit codes**
- A check's counts and its tests are those that the screen gives after as many presses of `+`.
- A check lists each undecided condition after the failures, as in `Undecided: never heat`. If it's unfinished and has failures, its last line begins with FAILED, as in `FAILED: 1 failure in the first 1,600,091 combinations`.
- A check saves its tests before it prints, so a reader that stops early, such as `head`, doesn't lose them. If its output is cut short, the exit code isn't 0.
- A check that gets a signal while it saves prints nothing. It's killed if the save takes 10 minutes more.
- In the editor, the exit code is 0 after `q` even if the table has failures, 130 after Ctrl-C, and 2 for a wrong command line. It's 1 if the file or the terminal can't be used, or if the last save fails, with or without a recovery file.
- After a signal such as SIGTERM, the editor finishes any search that's under way, saves and then ends by that signal. It's killed if a second SIGINT is sent, or after 10 minutes, as when the terminal has stopped taking output.
