# Reviews

## 2027-01-09, of commit 7b63ba1

### What I tried
All of it was against the running server, on Postgres.
- 18,000 random steps in 150 holes, against a model of my own with a cell for each centimeter: descriptions, corrections, photographs, samples, results, batches, reissues, withdrawals, paging and the report. They always agreed.
- Odd JSON, numbers, query strings and CSV, including files that were cut short, joined together or full of 4 MB of quotes or spaces.
- Strangers and wrong roles, repeats under an idempotency key, 64 callers at once, and eight reissues racing a withdrawal.
- Killing a server twice during a reissue of 2,000 x 118 values. Nothing was kept, and the retry was recorded once.
- 10,000 each of samples, intervals, photographs and rock types, and a description of 470,000 intervals. None of those requests took over 8 s.

I found nothing wrong in splicing, joining, relinking, reissuing or the report's arithmetic.

### Bugs
**1. When two laboratory files are joined into one, the second's values are recorded under the first's metals and units.**
- Input: a hole of granite with samples K1 (0–1 m) and K2 (1–2 m), and this file sent to `POST /batches?name=both`, as `cat a.csv b.csv` makes it:

      sample,Au_ppm,Cu_ppm
      K1,1,300
      sample,Cu_ppm,Au_ppm
      K2,300,1

- Right answer: 422, with a problem on line 3 and nothing recorded. Or else K2 gets Au 1 and Cu 300, as the file says. README.md does say that a row with no match is skipped, but line 3 is a header, and no owner would want copper recorded as gold.
- What it did: 201, with 4 added. K2 has **Au 300 and Cu 1**, and the report gives Au 150.5 ppm where it should give 1. The only sign is `unknown_lines: [3]`, which any blank or standard in a file also causes.
- Units go the same way. `sample,Zn_ppm / K1,40 / sample,Zn_pct / K2,0.004` gets 201, and K2 has Zn 0.004 ppm where the file says 40.

**2. A description can have some control characters.** This one is minor.
- Input: propose and approve an interval whose `notes` are `"a\u007fb\u0092c"`, or whose `rock_type` is `"granite\u007f"`.
- Right answer: 400, as `"a\u001bb"` gets. NOTES.md says that a description can't have control characters, apart from tabs and line breaks.
- What it did: both were accepted and stored. The report then has two lines that both read "granite".

### For the owner to decide
README.md or NOTES.md allows each of these. I tried them, and each could hurt a user.
1. **Should a senior be able to remove a sample that was entered at the wrong depths?** I entered 10–130 m for 10–13 m, gave it a result, and withdrew that. Even an admin's DELETE gets 409, the right sample gets 409 `already_sampled`, and the report counts 120 m for good. A correction can move the sample, but can't shorten it.
2. **Should a correction show and keep the photographed depths that it covers?** With a photograph of 20–21 m, I moved 10–12 m to 20 m and back. The photograph is left with no stretches. The change's `effect` doesn't mention photographs, so the approver isn't warned, and its old depths can't be read anywhere.
3. **May a geologist replace values with a reissue?** The ticket gives it "the same callers" as any import, and a geologist gets 403 `needs_senior`. This is the open question in NOTES.md.
4. **Should withdrawn results be limited?** With 60 for each of 2,000 samples, at 118 metals each, a geologist's import for those samples runs out of memory and gets 500. It worked with 45, and a senior's still works. I put most of that history straight into the database, and real use is unlikely to reach it.
5. **Should a photograph's length be limited?** With 10,000 photographs in 120 parts each, also put straight into the database, a page of intervals gets 507 (`?limit=20` works), and a long correction takes 37 s. This is unlikely too.

## 2027-01-09, a second review, of commit d1bae4c

### What I tried
I looked where the review above didn't, against the running server, on Postgres. The code hasn't changed since, so its two bugs stand.
- Upgrading a database that the first build had filled, with changes still pending. Then running the build from before reissues beside this one, and restoring from `pg_dump`. Nothing was lost or changed.
- Cutting the server's database connections 1,613 times, during 3,800 requests in 200 holes, each retried under its idempotency key. Every write was done exactly once. Uploads that were cut off partway left nothing.
- A server that had been busy for a while: a hole with 5,000 changes, 19 proposals of 20 MB superseded at once, and a report of 10,000 rock types with 118 metals each. None of those requests took over 6 s.
- 16 imports of 2,000 rows at once, then 16 corrections of 2,000 samples, then 32 photographs of 20 MB. All succeeded, the slowest in 20 s.
- About 3,000 generated numbers in the three units, against exact arithmetic. Each was converted or refused rightly.
- Misspelled and repeated JSON fields, reused keys, paging while a hole changes, and `truncate` and direct edits in the database.

### Bugs
I found no new one.

### For the owner to decide
I saw each of these. An owner could have wanted it, but each could hurt a user. The worst are first.
1. **How should a marker be corrected in core that's sampled from end to end?** Take samples every 2 m from 0 to 30 m, all with results, and a marker at 10 m that's really at 9.70 m. The correction gets 409 `sample_in_the_way`. NOTES.md says to widen the stretch, but that only meets the next sample, and from 0 m it gets 400. So no request can correct it. A marker inside a sample, as at 11 m, is refused in either direction, unless the rock above it moves too.
2. **Should a reissue bring back a value that a senior withdrew?** Batch LAB was `sample,Au_ppm / R1,900 / R2,1`, and a senior withdrew R1 as contaminated. The laboratory then reissued the file with only R2 changed, to 2. It got 201, R1 had 900 again, and the average was 451 ppm, where leaving R1 out gives 2. The only sign is `added: 1`. NOTES.md allows it. But only a senior can replace a value, so the guard that stops a geologist never covers a file that corrects something.
3. **Should a route that takes no body refuse one?** Approving a change with the body `{"dry_run": true}` got 200, and cleared the hole's log. You had `?dry_run=true` mended as a fault, and routes that take a body refuse unknown fields. Likewise, a rejection's `{"reason": …}` gets 200 and isn't kept, and `GET /report` with the body `{"hole": [8]}` reports on every hole.
4. **Should a list say when its hole changed between pages?** A log had granite, basalt, granite and shale, 10 m of each. I read one interval, described the basalt as granite, and read the rest. That gave 0–10 m and 30–40 m, as if 20 m were undescribed. With a correction between two pages of samples, one was listed twice. At the usual page size, this takes over 200 items.
5. **Should withdrawing a batch take a value that a later batch confirmed?** A preliminary file gave Au 5, and the final one Au 5 and Cu 7. Withdrawing the preliminary one left Cu alone, though the final batch stands. The ticket asked for this.
6. **Should a value stay when its reissue says `>`?** Au 2.4, reissued as `>100`, stays in the sample and the report as 2.4. The line is in `over_range_lines`. The ticket asked for this too.
7. **Should a sample's number or a hole's name in a file be able to span lines?** With ditto marks, `sample,hole,Zn_ppm / D1,DH-9,1 / D2,",2 / D3,",3` gets 201 and `unknown_lines: [3]`. CSV reads the last two lines as one row, so D3's value is dropped and line 4 isn't listed. A single ditto mark gets `bad_csv`.
8. **Is a day long enough for an idempotency key?** README.md says that a repeat isn't done twice, and gives no limit. After I aged a key by a day in the database, the same photograph was stored again.
9. **Should `/healthz` check the database?** README.md says that it tells whether the server is ready. With the database cut off for 12 s it still gave 200, while other requests got 503.
10. **Are any sample numbers that end in a no-break space still stored?** Builds before commit 090337b accepted them. A file's row for such an "A3" loses the space, and with no `hole` column its value went to another hole's A3, with 201. Renaming such a sample isn't possible.
