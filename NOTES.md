# Notes

## Rules that must always hold
1. No two accepted intervals of a hole overlap.
2. A new description changes nothing outside its own stretch.
3. Neighbors are joined when all their descriptive fields agree, and only then.
4. A sample stays tied to the rock that it was cut from, and is flagged if it crosses a boundary.
5. A sample's laboratory result is never altered. Every result ever recorded can still be read, exactly as it was recorded.
6. The report counts each centimeter of each sample exactly once.
7. Only a change that a senior geologist has approved reaches the log and the report, and it does so once.
8. The report uses a sample's current result alone, and only a senior geologist or an admin can take a result out of it.
9. Once ADMIN_TOKEN is changed, only the new value signs in as account 1.

## Other rules
- On every route but `/healthz`, a query name that the route doesn't take gets 400 `unknown_name`, with that name as `field`, and nothing is done.
- A stretch includes its top and not its bottom, so two that only touch don't overlap.
- What a new description leaves out of its stretch becomes undescribed. One with no intervals clears the stretch.
- A misplaced depth marker is corrected by shifting a stretch of core, with its descriptions, samples and photographs. Nothing is stretched or squeezed. If only the boundary between two intervals is wrong, describe those depths again, and the samples stay put.
- A corrected stretch replaces the descriptions and photographed depths where it lands, and leaves undescribed depths behind. The change's `effect` keeps the intervals that it removed, and a photograph that's wholly covered is still listed, with no stretches.
- A correction is refused if it would tear a sample in two, or land on one that isn't moving. Widen the stretch to take in that sample.
- Any senior geologist may approve a change, including its author.
- An approval supersedes the hole's other pending changes that share any depth with it. For a correction, that's every depth from where the stretch is to where it goes. A superseded change has to be proposed again.
- Another program can't write intervals or move samples in the database, unless the same transaction approves a change at those depths. So import a log through the routes.
- While a very large change is being approved, other writes may wait for several seconds, even in other holes.
- Each copy of the server makes eight reports at a time. Any others wait for up to three minutes, and then get 429.
- Once a token has been replaced, a request that's still arriving with it is refused. One whose transaction has already begun may finish.
- Someone is removed by issuing their account a token and not handing it over. No route demotes or deletes an account. Account 1 can't be issued one (409 `uses_admin_token`), and any that's stored for it gets 401.
- Samples, results and photographs need no approval. A correction moves those that are in its stretch when it's approved.
- Photographs aren't descriptive fields. They belong to the depths that they show, so they outlast a new description and don't keep neighbors apart.
- A photograph may show any length of core. Each correction can divide it, so thousands that each span a hundred corrections can make a page of intervals, or a long correction, too large for one request.
- A hole's samples can't overlap, even as field duplicates.
- A result is one set of plain numbers, so "below the detection limit" has to be turned into one first. While a sample has a result, a different one is refused, even for another metal.
- A senior geologist may withdraw a result, with a reason that isn't blank. The sample is then shown and reported like one with no result, and can take a new one.
- If a sample has no result, a geologist can't send it the same metals and values as one that was withdrawn from it (409 `result_withdrawn`). A senior geologist can.
- A sample that has ever had a result can't be deleted.
- Each centimeter of a sample that crosses a boundary counts under the rock type at that depth, at the sample's one result. The report says how much of each length came from such samples.
- The edge of undescribed rock counts as a boundary. A sample that's wholly in undescribed rock isn't flagged.
- The report lists samples in undescribed rock last, under the rock type null.
- An average is weighted by length, over the samples that have a result for that metal, and a half is rounded up. Other samples count toward the sampled length alone.
- Descriptive fields agree only if their text is exactly the same. A rock type has to be in lower case, and a metal has to be spelled as a symbol is, such as Au. Neither is checked against a list.
- A description can't have control characters, apart from tabs and line breaks.
- A depth with more than two decimal places, or a content with more than four, is refused and not rounded.
- Holes' names are unique, and so are samples' numbers within a hole.
- Depths run from 0 to 20,000 m. A hole can have 10,000 each of intervals, samples and photographs, and a result 118 metals. There's no limit on holes, proposals or withdrawn results, each of which is kept for good.
- A photograph can have 20 MB, and a description's request 32 MB. Notes and reasons can have 2,000 bytes, the other descriptive fields 100 bytes, and names and numbers 100 characters.
