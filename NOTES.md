# Notes

## Open questions about the spec
- **What does the firmware do in an empty cell?** Nobody has said, so the program doesn't guess. Reaching one is a failure, and the sequence ends there.
- **Which outputs do two states start from when they're compared?** Cells switch outputs, and states don't own them. So both start from the same outputs, and have to agree for every setting of those, even one that can't be reached today. Two states with the same row are offered for merging even if they're entered with different outputs on, since merging them changes no output.
- **Can states with empty cells be merged?** Yes, if exactly the same sequences run into an empty cell from both. An empty cell never matches an ignored event.

## Rules that must always hold
1. Every failure comes with a sequence that reproduces it from startup, and no shorter sequence does.
2. If the program says that a condition holds, or that no event is unhandled, then no sequence of events shows otherwise.
3. An empty cell is never taken for an event that we ignore on purpose: not on the screen, in the file, in the checks or in the tests.
4. Two states are offered for merging only if no sequence can tell their outputs apart, and merging them doesn't change what the thermostat does.
5. The saved tests try every cell that can be reached, and expect what the table says.
6. What I see is about the table as it is now, and not as it was before my last edit.
7. My edits aren't lost, and saving them doesn't overwrite someone else's.
