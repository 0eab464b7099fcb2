# Notes

## Open questions
SPEC.md is a short brief. These are the answers that the program gives until the owner says otherwise.

- **What is a misplaced depth marker?** It's taken to be a driller's block that put a stretch of core at the wrong depth. Correcting it shifts that stretch, with its descriptions, samples and photographs, and nothing is stretched or squeezed. If only the boundary between two intervals is wrong, the depths in question are described again, and the samples stay put.
- **Where does a sample that crosses a boundary count?** Each of its centimeters counts under the rock type at that depth, at the sample's one result. The report says how much of each length came from such samples.
- **Who approves?** Any senior geologist, including the change's author.
- **May samples overlap,** as field duplicates do? No, since that rock would be counted twice.
- **What if a result is wrong, or a second one arrives?** It's refused, even for another metal. A sample that has a result can't be deleted either. A result is a plain number, so "below the detection limit" has to be turned into one first.
- **Are photographs descriptive fields?** No. They belong to the depths that they show, so they outlast a new description and don't keep neighbors apart.
- **How much core may one photograph show?** Any length. But each correction can divide a photograph, so thousands that each span a hundred corrections can make a page of intervals, or a long correction, too large for one request. A limit of a few meters would prevent that.
- **How much may one person store?** There's no limit on holes or on proposals, each of which is kept for good.
- **How is someone removed?** An admin issues their account a token and doesn't hand it over. No route lists, demotes or removes accounts, so an account that a stolen admin's token added can only be found in the database.

## Rules that must always hold
1. No two accepted intervals of a hole overlap.
2. A new description changes nothing outside its own stretch.
3. Neighbors are joined when all their descriptive fields agree, and only then.
4. A sample stays tied to the rock that it was cut from, and is flagged if it crosses a boundary.
5. A sample's laboratory result is never altered.
6. The report counts each centimeter of each sample exactly once.
7. Only a change that a senior geologist has approved reaches the log and the report, and it does so once.

## Other rules
- A stretch includes its top and not its bottom, so two that only touch don't overlap.
- What a new description leaves out of its stretch becomes undescribed. One with no intervals clears the stretch.
- A corrected stretch replaces the descriptions and photographed depths where it lands, and leaves undescribed depths behind. The change's `effect` keeps the intervals that it removed, and a photograph that's wholly covered is still listed, with no stretches.
- A correction is refused if it would tear a sample in two, or land on one that isn't moving. Widen the stretch to take in that sample.
- An approval supersedes the hole's other pending changes that share any depth with it. For a correction, that's every depth from where the stretch is to where it goes. A superseded change has to be proposed again.
- Another program can't write intervals or move samples in the database, unless the same transaction approves a change at those depths. So import a log through the routes.
- While a very large change is being approved, other writes may wait for several seconds, even in other holes.
- Each copy of the server makes eight reports at a time. Any others wait for up to three minutes, and then get 429.
- Once a token has been replaced, a request that's still arriving with it is refused. One whose transaction has already begun may finish.
- Samples, results and photographs need no approval. A correction moves those that are in its stretch when it's approved.
- The edge of undescribed rock counts as a boundary. A sample that's wholly in undescribed rock isn't flagged.
- The report lists samples in undescribed rock last, under the rock type null.
- An average is weighted by length, over the samples that have a result for that metal, and a half is rounded up. Other samples count toward the sampled length alone.
- Descriptive fields agree only if their text is exactly the same. A rock type has to be in lower case, and a metal has to be spelled as a symbol is, such as Au. Neither is checked against a list.
- A description can't have control characters, apart from tabs and line breaks.
- A depth with more than two decimal places, or a content with more than four, is refused and not rounded.
- Holes' names are unique, and so are samples' numbers within a hole.
- Depths run from 0 to 20,000 m. A hole can have 10,000 each of intervals, samples and photographs, and a result 118 metals.
- A photograph can have 20 MB, and a description's request 32 MB. Notes and reasons can have 2,000 bytes, the other descriptive fields 100 bytes, and names and numbers 100 characters.
