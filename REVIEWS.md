# Reviews

## 2027-01-09, of commit 7b63ba1

### What I tried
All of it was against the running server, on Postgres.
- 18,000 random steps in 150 holes, against a model of my own with a cell for each centimeter: descriptions, corrections, photographs, samples, results, batches, reissues, withdrawals, paging and the report. They always agreed.
- Odd JSON, numbers, query strings and CSV, including files that were cut short, joined together or full of 4 MB of quotes or spaces.
- Strangers and wrong roles, repeats under an idempotency key, 64 callers at once, and eight reissues racing a withdrawal.
- Killing a server twice during a reissue of 2,000 x 118 values. Nothing was kept, and the retry was recorded once.
- 10,000 each of samples, intervals, photographs and rock types, and a description of 470,000 intervals. None of those requests took over 8 s.

I found nothing wrong in splicing, joining, relinking, reissuing or the report's arithmetic.

### Bugs
**1. When two laboratory files are joined into one, the second's values are recorded under the first's metals and units.**
- Input: a hole of granite with samples K1 (0–1 m) and K2 (1–2 m), and this file sent to `POST /batches?name=both`, as `cat a.csv b.csv` makes it:

      sample,Au_ppm,Cu_ppm
      K1,1,300
      sample,Cu_ppm,Au_ppm
      K2,300,1

- Right answer: 422, with a problem on line 3 and nothing recorded. Or else K2 gets Au 1 and Cu 300, as the file says. README.md does say that a row with no match is skipped, but line 3 is a header, and no owner would want copper recorded as gold.
- What it did: 201, with 4 added. K2 has **Au 300 and Cu 1**, and the report gives Au 150.5 ppm where it should give 1. The only sign is `unknown_lines: [3]`, which any blank or standard in a file also causes.
- Units go the same way. `sample,Zn_ppm / K1,40 / sample,Zn_pct / K2,0.004` gets 201, and K2 has Zn 0.004 ppm where the file says 40.

**2. A description can have some control characters.** This one is minor.
- Input: propose and approve an interval whose `notes` are `"a\u007fb\u0092c"`, or whose `rock_type` is `"granite\u007f"`.
- Right answer: 400, as `"a\u001bb"` gets. NOTES.md says that a description can't have control characters, apart from tabs and line breaks.
- What it did: both were accepted and stored. The report then has two lines that both read "granite".

### For the owner to decide
README.md or NOTES.md allows each of these. I tried them, and each could hurt a user.
1. **Should a senior be able to remove a sample that was entered at the wrong depths?** I entered 10–130 m for 10–13 m, gave it a result, and withdrew that. Even an admin's DELETE gets 409, the right sample gets 409 `already_sampled`, and the report counts 120 m for good. A correction can move the sample, but can't shorten it.
2. **Should a correction show and keep the photographed depths that it covers?** With a photograph of 20–21 m, I moved 10–12 m to 20 m and back. The photograph is left with no stretches. The change's `effect` doesn't mention photographs, so the approver isn't warned, and its old depths can't be read anywhere.
3. **May a geologist replace values with a reissue?** The ticket gives it "the same callers" as any import, and a geologist gets 403 `needs_senior`. This is the open question in NOTES.md.
4. **Should withdrawn results be limited?** With 60 for each of 2,000 samples, at 118 metals each, a geologist's import for those samples runs out of memory and gets 500. It worked with 45, and a senior's still works. I put most of that history straight into the database, and real use is unlikely to reach it.
5. **Should a photograph's length be limited?** With 10,000 photographs in 120 parts each, also put straight into the database, a page of intervals gets 507 (`?limit=20` works), and a long correction takes 37 s. This is unlikely too.
