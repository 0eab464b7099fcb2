# Notes

## Open questions
SPEC.md is a short brief. These are the answers that the program gives until the owner says otherwise.

- **What is a misplaced depth marker?** It's taken to be a driller's block that put a stretch of core at the wrong depth. Correcting it shifts that stretch, with its descriptions, samples and photographs, and nothing is stretched or squeezed. If only the boundary between two intervals is wrong, the depths in question are described again, and the samples stay put.
- **Where does a sample that crosses a boundary count?** Each of its centimeters counts under the rock type at that depth, at the sample's one result. The report says how much of each length came from such samples.
- **Who approves?** Any senior geologist, including the change's author.
- **May samples overlap,** as field duplicates do? No, since that rock would be counted twice.
- **What if a result is wrong, or a second one arrives?** It's refused, even for another metal. A sample that has a result can't be deleted either. A result is a plain number, so "below the detection limit" has to be turned into one first.
- **Are photographs descriptive fields?** No. They belong to the depths that they show, so they outlast a new description and don't keep neighbors apart.

## Rules that must always hold
1. No two accepted intervals of a hole overlap.
2. A new description changes nothing outside its own stretch.
3. Neighbors are joined when all their descriptive fields agree, and only then.
4. A sample stays tied to the rock that it was cut from, and is flagged if it crosses a boundary.
5. A sample's laboratory result is never altered.
6. The report counts each centimeter of each sample exactly once.
7. Only a change that a senior geologist has approved reaches the log and the report, and it does so once.
