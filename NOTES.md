# Notes

## Open questions
None.

## Rules that must always hold
1. No two accepted intervals of a hole overlap.
2. A new description changes nothing outside its own stretch.
3. Neighbors are joined when all their descriptive fields agree, and only then.
4. Only a change that a senior geologist or an admin has approved reaches the log and the report, and it does so once.
5. A sample stays tied to the rock that it was cut from, and is flagged if it crosses a boundary. Removing one changes no other.
6. The report counts each centimeter of each sample exactly once, and uses the sample's current result alone.
7. A laboratory's value is never altered or lost. Every value ever recorded can still be read, as current or as withdrawn, even if its sample has been removed.
8. Only a senior geologist or an admin can take a value out of the report.
9. A withdrawn value comes back only if a senior geologist or an admin asks for that, by a PUT or by a file with `restore=true`.
10. A batch gives each value only to the sample that its row names, and a reissue replaces no value but those that the batches it names added.
11. A request that's refused changes nothing, and a batch is recorded whole or not at all.
12. Once ADMIN_TOKEN is changed, only the new value signs in as account 1.

## Other rules

### Accounts and requests
- Someone is removed by issuing their account a token and not handing it over. No route demotes or deletes an account.
- Asking for a token for account 1 gets 409 `uses_admin_token`, and any that's stored for it gets 401.
- Once a token has been replaced, a request that's still arriving with it is refused. One whose transaction has already begun may finish.
- A query name that the route doesn't take gets the code `unknown_name`, with that name as `field`, before the body is looked at.
- A body that the route doesn't take is refused after a 401, or a 403 for the route's role, and before anything is looked up. It gets 400 however large it is.

### Depths and descriptions
- Depths run from 0 to 20,000 m. A stretch includes its top and not its bottom, so two that only touch don't overlap.
- A depth with more than two decimal places, or a content with more than four, is refused and not rounded.
- What a new description leaves out of its stretch becomes undescribed. One with no intervals clears the stretch.
- Descriptive fields agree only if their text is exactly the same. A rock type has to be in lower case, and isn't checked against a list.
- A new description can't have control characters (U+0000 to U+001F, and U+007F to U+009F), apart from tabs and line breaks. One that's already stored may have them.

### Corrections and approvals
- A correction always takes its samples along. If only the boundary between two intervals is wrong, describe those depths again, and the samples stay put.
- A corrected stretch replaces the descriptions and photographed depths where it lands, and leaves undescribed depths behind.
- Any senior geologist may approve a change, including its author.
- An approval supersedes the hole's other pending changes that share any depth with it. For a correction, that's every depth from where the stretch is to where it goes. A superseded change has to be proposed again.

### Samples and photographs
- Samples, results and photographs need no approval. A correction moves those that are in its stretch when it's approved.
- Holes' names are unique, and so are samples' numbers within a hole. A hole's samples can't overlap, even as field duplicates.
- The edge of undescribed rock counts as a boundary. A sample that's wholly in undescribed rock isn't flagged.
- A sample that has a current value can't be deleted (`result_is_final`), whoever asks. Removing one can't be undone, and leaves it in the effects of changes that were approved before.
- Photographs aren't descriptive fields. They belong to the depths that they show, so they outlast a new description and don't keep neighbors apart.

### Results and withdrawals
- A result grows metal by metal, in a batch and by a PUT alike. A new metal is added, an equal value changes nothing, and a different one is refused (`result_is_final`) unless a reissue replaces it. Each new metal past the 118th is refused too (`too_many_metals`).
- A metal has to be spelled as a symbol is, such as Au, and isn't checked against a list.
- A value below detection has a limit above zero, and equals only the same limit. A PUT can't have a space after its `<`.
- A geologist's PUT of a value that was ever withdrawn or replaced, for that sample and metal, is `result_withdrawn`. Once a senior geologist has brought the value back, sending it again changes nothing, whoever does.
- If a PUT breaks several rules, its code is the first of `result_is_final`, `result_withdrawn` and `too_many_metals`.
- A withdrawal needs a reason that isn't blank. A metal that it lists twice counts once, and `"metals": null` is refused. The sample is then shown and reported as if it had never had those values, and can take new ones.
- A value belongs to the batch that added it, even if a later one repeats it. One that was withdrawn and recorded again belongs to whatever recorded it again.

### Laboratories' files
- A file is in UTF-8, and anything else is `bad_csv`, as is any row with more or fewer cells than the header. Column names are case-sensitive, and an empty file is `bad_header`.
- A byte order mark before a header is ignored, even before a second one. The rows below a `bad_header` row are checked under the first header.
- A file's 2,000 rows include those with no match, but not the header or blank lines. A row of empty cells isn't a blank line, and has no match.
- Spaces around a cell are ignored. A number may have a sign or an exponent, as in `5E-03`. The number after `>` has to meet the same limits as any other, though it isn't kept.
- The values of an ambiguous or a repeated row aren't checked, so such a row has one problem.
- A batch that adds nothing is still recorded.

### Reissuing and restoring
- A value that a reissue replaces is withdrawn in the name of whoever sent the file.
- A geologist's reissue is told its problems before it gets 403 for replacing a value. One that replaces nothing is recorded.
- A reissue may name a batch twice, or one that has no values left. Where a named batch's value has been withdrawn, the file's is a new value like any other.
- An id in `replaces` that's no batch gets 404 whatever problems the file has, and one that's empty or doesn't fit in 64 bits gets 400.
- `restore=true` covers every value in its file. A geologist's gets 403 before `replaces` or the file is looked at. A repeated `restore` gets 400.

### The report
- Samples in undescribed rock are listed last, under the rock type null.
- An average is over the samples that have a result for that metal. Other samples count toward the sampled length alone.

### Sizes and load
- A hole can have 10,000 each of intervals, samples and photographs. There's no limit on holes, proposals, batches, withdrawn results or removed samples, each of which is kept for good.
- A photograph can have 20 MB, and a description's request 32 MB. Notes and reasons can have 2,000 bytes, the other descriptive fields 100 bytes, and names and numbers 100 characters.
- A photograph may show any length of core. Each correction can divide it, so thousands that each span a hundred corrections can make a page of intervals, or a long correction, too large for one request.
- Without `restore=true`, an import reads all that its samples have lost. If that's over 10 million values, as after 45 reissues of the largest file, it may get 500 and record nothing. Send it in parts.
- While a very large change is being approved, other writes may wait for several seconds, even in other holes.
- Each copy of the server makes eight reports at a time. Any others wait for up to three minutes, and then get 429.
