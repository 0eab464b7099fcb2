# Notes

## Open questions
None.

## Rules that must always hold
1. No two accepted intervals of a hole overlap.
2. A new description changes nothing outside its own stretch.
3. Neighbors are joined when all their descriptive fields agree, and only then.
4. A sample stays tied to the rock that it was cut from, and is flagged if it crosses a boundary.
5. A laboratory's value is never altered. Every value ever recorded can still be read, unchanged, as current or as withdrawn.
6. The report counts each centimeter of each sample exactly once.
7. Only a change that a senior geologist has approved reaches the log and the report, and it does so once.
8. The report uses a sample's current result alone, and only a senior geologist or an admin can take a value out of it.
9. Once ADMIN_TOKEN is changed, only the new value signs in as account 1.
10. A batch is recorded whole or not at all, and each value reaches only the sample that its row names.
11. No geologist can bring back a withdrawn value, by any route.
12. A reissue replaces no value but those that the batches it names added.
13. A request that's refused changes nothing.
14. No file brings back a withdrawn value, unless a senior geologist or an admin asks for that.
15. Removing a sample loses no laboratory value, and changes no other sample.

## Other rules
- On every route but `/healthz`, a query name that the route doesn't take gets 400 `unknown_name`, with that name as `field`, and nothing is done.
- A body that a route doesn't take is refused after a 401, or a 403 for the route's role, and before anything is looked up. It gets 400 however large it is, and so do `{ }` and `{}` with a line break after it.
- A stretch includes its top and not its bottom, so two that only touch don't overlap.
- What a new description leaves out of its stretch becomes undescribed. One with no intervals clears the stretch.
- A misplaced depth marker is corrected by shifting a stretch of core, with its descriptions, samples and photographs. Nothing is stretched or squeezed. If only the boundary between two intervals is wrong, describe those depths again, and the samples stay put.
- A corrected stretch replaces the descriptions and photographed depths where it lands, and leaves undescribed depths behind. The change's `effect` keeps the intervals that it removed, and a photograph that's wholly covered is still listed, with no stretches.
- A correction is refused if it would tear a sample in two, or land on one that isn't moving. Widen the stretch to take in that sample.
- Any senior geologist may approve a change, including its author.
- An approval supersedes the hole's other pending changes that share any depth with it. For a correction, that's every depth from where the stretch is to where it goes. A superseded change has to be proposed again.
- Another program can't write intervals or move samples in the database, unless the same transaction approves a change at those depths. So import a log through the routes.
- While a very large change is being approved, other writes may wait for several seconds, even in other holes.
- Each copy of the server makes eight reports at a time. Any others wait for up to three minutes, and then get 429.
- Once a token has been replaced, a request that's still arriving with it is refused. One whose transaction has already begun may finish.
- Someone is removed by issuing their account a token and not handing it over. No route demotes or deletes an account. Account 1 can't be issued one (409 `uses_admin_token`), and any that's stored for it gets 401.
- Samples, results and photographs need no approval. A correction moves those that are in its stretch when it's approved.
- Photographs aren't descriptive fields. They belong to the depths that they show, so they outlast a new description and don't keep neighbors apart.
- A photograph may show any length of core. Each correction can divide it, so thousands that each span a hundred corrections can make a page of intervals, or a long correction, too large for one request.
- A hole's samples can't overlap, even as field duplicates.
- A result grows metal by metal, in a batch and by a PUT alike. A new metal is added, an equal value changes nothing, and a different one is refused (`result_is_final`) unless a reissue replaces it. So is each new metal past the 118th (`too_many_metals`).
- A value that a reissue replaces is withdrawn, in the name of whoever sent the file. The new one counts as added by the new batch, so it's that batch that a later reissue has to name.
- Only a senior geologist or an admin can replace a value. A geologist's reissue that has no problems and would do so gets 403 `needs_senior`, and one that replaces nothing is recorded.
- A reissue may name a batch twice, or one that has no values left. Where a named batch's value has been withdrawn, the file's is a new value like any other. An id that's no batch gets 404 whatever problems the file has, and one that's empty or doesn't fit in 64 bits gets 400.
- A geologist can't add a value that was ever withdrawn or replaced for that sample and metal (`result_withdrawn`). A senior geologist can, by a PUT or by a file with `restore=true`. Sending it again then changes nothing, whoever does.
- `restore=true` covers every value in its file. A geologist's gets 403 before `replaces` or the file is looked at. An empty or a repeated `restore` gets 400.
- Without `restore=true`, an import reads all that its samples have lost. If that's over 10 million values, as after 45 reissues of the largest file, it may get 500 and record nothing. Send it in parts.
- A refused PUT adds nothing. If it breaks several rules, its code is the first of `result_is_final`, `result_withdrawn` and `too_many_metals`.
- A value below detection, such as `"<0.0050"`, has a limit above zero, and equals only the same limit. The report counts it as exactly half the limit, and rounds only the average.
- A senior geologist may withdraw a whole result or some of its metals, with a reason that isn't blank. The sample is then shown and reported as if it had never had those, and can take new values for them. A metal that's listed twice counts once, and `"metals": null` is refused.
- Withdrawing a batch takes just the values that it added and that haven't been withdrawn since. One that was withdrawn and recorded again belongs to whatever recorded it again. A value that a later batch only repeated still belongs to the first.
- A batch is in UTF-8, and anything else is `bad_csv`, as is a row with more or fewer cells than the header. Column names are case-sensitive, and an empty file is `bad_header`.
- A byte order mark before a second header is ignored. A second header with more or fewer cells than the first is `bad_csv`, like any such row. The rows below a `bad_header` row are still checked, under the first header.
- A batch's 2,000 rows include those with no match, but not the header or blank lines. A row of empty cells isn't a blank line, and has no match. A batch that adds nothing is still recorded.
- A number in a batch may have a sign or an exponent, as in `5E-03`. The number after `>` has to meet the same limits as any other, though it isn't kept.
- Spaces after `<` or `>` are ignored in a file's cell, as those around it are. A PUT refuses them.
- The values of an ambiguous or a repeated row aren't checked, so such a row has one problem.
- A sample that has a current value can't be deleted (`result_is_final`), whoever asks. Removing one can't be undone, and leaves it in the effects of changes that were approved before.
- Each centimeter of a sample that crosses a boundary counts under the rock type at that depth, at the sample's one result. The report says how much of each length came from such samples.
- The edge of undescribed rock counts as a boundary. A sample that's wholly in undescribed rock isn't flagged.
- The report lists samples in undescribed rock last, under the rock type null.
- An average is weighted by length, over the samples that have a result for that metal, and a half is rounded up. Other samples count toward the sampled length alone.
- Descriptive fields agree only if their text is exactly the same. A rock type has to be in lower case, and a metal has to be spelled as a symbol is, such as Au. Neither is checked against a list.
- A new description can't have control characters (U+0000 to U+001F, and U+007F to U+009F), apart from tabs and line breaks. One that's already in a log or a pending change keeps them.
- A depth with more than two decimal places, or a content with more than four, is refused and not rounded.
- Holes' names are unique, and so are samples' numbers within a hole.
- Depths run from 0 to 20,000 m. A hole can have 10,000 each of intervals, samples and photographs, and a result 118 metals. There's no limit on holes, proposals, batches, withdrawn results or removed samples, each of which is kept for good.
- A photograph can have 20 MB, a batch 4 MB and a description's request 32 MB. Notes and reasons can have 2,000 bytes, the other descriptive fields 100 bytes, and names and numbers 100 characters.
