# Splicing a drill log

Geologists drill long cylinders of rock, called core, and record what they find at each depth. This HTTP service keeps those records in Postgres, along with photographs of the core and the laboratory's results for pieces of it. When someone describes part of a hole again, or finds that its depths were wrong, the service mends the record and keeps each result tied to the right rock. It then reports how much of each rock type was sampled, and how much metal that holds on average.

## The words that it uses
- A **stretch** is a range of depths in one hole, from its `top` down to its `bottom`. Depths and lengths are in meters, to two places.
- An **interval** is a stretch that has one **description**: a rock type, and perhaps a color, a grain size, an alteration and notes. A hole's **log** is its accepted intervals.
- A **new description** is laid over a stretch of the log. The old intervals are trimmed or divided to make room, and identical neighbors are joined.
- Core is drilled a few meters at a time, and each of those **runs** ends with a **marker** that gives its depth. If a marker was wrong, a **correction** moves a stretch of core to its true depth, with its intervals, samples and photographs.
- A **change** is a new description or a correction. It's proposed first, and does nothing until a senior geologist approves it. Its **effect** is what it would do, or what it did, to the log and the samples.
- A **sample** is a stretch of core that was sent to a laboratory. It's **linked** to the intervals that it overlaps, and it's **flagged** if it crosses the boundary of one.
- A sample's **result** has one **value** for each metal that was measured, in parts per million (ppm), to four places. A value is never edited. A wrong one is **withdrawn**, which takes it out of the sample and the report but keeps it on record.
- A **batch** is a laboratory's file of results, and a **reissue** is a batch that corrects an earlier one.

## Try it
You need Stet, Postgres 14 or later, Bash, curl 7.82 or later, jq and openssl. Run these from the project's folder, in one shell. They build the program, and start it on http://127.0.0.1:8080 with a new, empty database. Its log goes to tmp/server.log.

```bash
stet build
export ADMIN_TOKEN=$(openssl rand -hex 16)
DATA=$(mktemp -d) kit/bin/with-database tmp/main 2> tmp/server.log &
curl -s --retry 30 --retry-connrefused --retry-delay 1 127.0.0.1:8080/healthz
```

Now log a hole, change the log twice, and ask for the report.

```bash
api() { curl -s -w '\n' -H "Authorization: Bearer $TOKEN" "127.0.0.1:8080$1" "${@:2}"; }

# The admin adds a senior geologist, who does the rest.
TOKEN=$ADMIN_TOKEN
api /accounts --json '{"name": "Sue", "role": "senior"}'
TOKEN=$(api /accounts/2/token -X POST | jq -r .token)

# Log 30 m of granite, cut a sample from it, and record the sample's result.
api /holes --json '{"name": "DH-1"}'
api /holes/1/descriptions --json '{"stretch": {"top": 0, "bottom": 30}, "intervals": [
  {"top": 0, "bottom": 30, "description": {"rock_type": "granite", "color": "pink"}}]}'
api /changes/1/approve -X POST
api /holes/1/samples --json '{"number": "A-100", "stretch": {"top": 11, "bottom": 13}}'
api /samples/1/result -X PUT --json '{"ppm": {"Au": 2.4}}'

# Describe a vein that was missed, look at the effect, and approve it.
# The granite is divided, and the sample is flagged.
api /holes/1/descriptions --json '{"stretch": {"top": 12.25, "bottom": 14}, "intervals": [
  {"top": 12.25, "bottom": 14, "description": {"rock_type": "quartz vein"}}]}'
api /changes/2
api /changes/2/approve -X POST
api /holes/1/flagged-samples

# The marker that says 10 m is really at 10.30 m. The vein and the sample move together.
api /holes/1/corrections --json '{"stretch": {"top": 10, "bottom": 30}, "new_top": 10.3,
  "reason": "Marker misplaced after core loss"}'
api /changes/3/approve -X POST

api /report
```

The last command prints this report, on one line. The sample's 2 m are shared between the two rock types, and both parts count as flagged. `assayed_length` is the length that has a value for that metal.

```json
{"sampled_length":2.00,"rock_types":[
  {"rock_type":"granite","sampled_length":1.25,"flagged_length":1.25,
    "metals":{"Au":{"assayed_length":1.25,"average_ppm":2.4000}}},
  {"rock_type":"quartz vein","sampled_length":0.75,"flagged_length":0.75,
    "metals":{"Au":{"assayed_length":0.75,"average_ppm":2.4000}}}]}
```

The commands under "Importing a batch" go on from here. When you're done, `kill $!` stops the server and its database.

## Running it on your own database
Set `DATABASE_URL` and an `ADMIN_TOKEN` of at least 16 bytes, and run the program by itself. It creates its tables, and any number of copies can share them. `HOST` and `PORT` say where it listens, and `HOSTS` lists the names that it answers to.

Keep the service's database password to the service, and give any other program a read-only role of its own. Load an existing log through the routes, since the database refuses intervals that no approved change has written.

To upgrade from a build that can't remove samples, stop every copy of it first. It won't start again on the upgraded database. The upgrade rebuilds an index, which took about a minute for 500,000 samples.

## Limits that you'll meet
- **In core that's sampled from end to end, a correction can't move one run alone, or move rock up against the samples above it.** It would land on a sample that isn't moving, so it gets 409 `sample_in_the_way`. Widening the stretch doesn't help there, since the wider one meets the next sample. You can still move all the core below a marker down together, unless the marker is inside a sample.
- **A change's `effect` doesn't show or keep the photographed depths that a correction covers.** Where moved core lands on depths that a photograph shows, the photograph loses them, and the approver isn't warned. One that's wholly covered is still listed, with no stretches.
- **A list's pages aren't one snapshot.** If a hole changes between two pages, an item can be hidden or repeated.
- **A quoted cell in a laboratory's file can span lines.** So two ditto marks (`"`) can make several lines into one row, which hides a row's values, and the reply doesn't list the hidden line.
- **An idempotency key expires after a day.** A write that's sent again after that is done again.
- **`/healthz` doesn't check the database.** It gives 200 even while other requests fail for want of one.

NOTES.md has the limits on sizes, and the finer rules.

## Importing a batch
A laboratory's CSV file can have up to 2,000 rows and 4 MB.

```bash
api '/batches?name=LAB-42' -H 'content-type: text/csv' \
  --data-binary $'sample,Ag_ppb,Zn_pct\nA-100,<5,0.02\nBLANK,<5,'
```

- The header has `sample`, optionally `hole`, and metals in `ppb`, `ppm` or `pct`, in any order.
- A row names a sample by its exact number, in the hole of that name, or in any hole if it gives none. A row with no match is skipped, and listed in `unknown_lines`.
- But a row with no match is a `bad_header` if any of its cells could head a metal's column, such as `Zn_pct`, since two files may have been joined there. One that just repeats the header, in order, is skipped.
- A cell is empty, a number, or `<` or `>` before a number above zero, with or without spaces. A `>` cell is skipped, and listed in `over_range_lines`. A `<` one is below what the laboratory can detect. It's shown as text, such as `"<0.0050"`, and the report counts it as half of that limit.
- The reply also counts the values that were `added`, and those that the samples already had, as `unchanged`.
- Any problem refuses the whole file, with 422 `batch_refused` and the first 100 `problems`. Each has its `line`, a value's `column`, and a `code`: `bad_csv`, `bad_header`, `ambiguous_sample`, `repeated_sample`, `bad_value`, `result_is_final`, `result_withdrawn` or `too_many_metals`.
- A value that was ever withdrawn or replaced, for that sample and metal, is `result_withdrawn`, whoever sends the file. To bring it back, a senior geologist or an admin adds `restore=true` to the query. A geologist who does that gets 403 `needs_senior`. `restore=false` is the same as none, and anything else gets 400.

### Reissuing a batch
To correct a batch, name it by its id in `replaces`, which may be repeated. An id that's no batch gets 404.

```bash
api '/batches?name=LAB-42b&replaces=1' -H 'content-type: text/csv' \
  --data-binary $'sample,Ag_ppb,Zn_pct\nA-100,<5,0.025'
```

- Where a cell differs from a value that a named batch added, the new value takes its place and belongs to the new batch. Any other value that differs is still `result_is_final`.
- A value that's equal, left out, empty or given as `>` stays, and keeps its batch.
- Each sample lists the values that it lost as one withdrawn result, with the reason "Replaced by LAB-42b". Withdrawing the new batch doesn't bring them back.
- The reply and the list of batches count them as `replaced`, apart from `added`.
- Only a senior geologist or an admin can replace a value. A geologist's file that would do so gets 403 `needs_senior`.

## Removing a sample
If a sample was entered wrongly and already has a result, a senior geologist withdraws the result and then sends `DELETE /samples/:id`.

- The removed sample is in no list, link, report or later change's effect. It matches no file's row, is in no correction's way, and doesn't count toward the hole's limit.
- Its depths and its number are free. A sample that takes them is a new one, with no history.
- `GET /samples/:id` gives just its `id`, `hole_id`, `number`, last `stretch`, `removed_by` and `removed_at`. Its withdrawn results can still be read, and any write to it gets 404.

## Routes
The roles are `geologist`, `senior` and `admin`, and each may do all that the ones before it may. `ADMIN_TOKEN` signs in as account 1, and nothing else does. To change it, restart every copy of the server with the new value.

| Route | Who | What it does |
|-|-|-|
| `POST /accounts`, `POST /accounts/:id/token` | admin | Adds an account, and issues a token that replaces the last one issued for it. Account 1 can't have one |
| `GET /accounts` | admin | Lists every account's `id`, `name` and `role`, in order of id |
| `POST /holes`, `GET /holes` | geologist | Adds and lists holes |
| `GET /holes/:id/intervals` | geologist | Lists the accepted intervals, with the ids of their samples and photographs |
| `POST /holes/:id/descriptions` | geologist, or senior if any of the stretch is already described | Proposes a description. Its fields are `rock_type`, and optionally `color`, `grain_size`, `alteration` and `notes` |
| `POST /holes/:id/corrections` | senior | Proposes to shift a stretch of core, so that it begins at `new_top` |
| `GET /holes/:id/changes?status=` | geologist | Lists changes, which are `pending`, `approved`, `rejected` or `superseded` |
| `GET /changes/:id` | geologist | Shows a change and its `effect`: what it would do now, or what it did. One that can't be approved now has an `obstacle` instead |
| `POST /changes/:id/approve`, `…/reject` | senior | Decides a pending change |
| `POST /holes/:id/samples` | geologist | Adds a sample |
| `GET /holes/:id/samples`, `GET /samples/:id` | geologist | Shows samples, with their results, the `batches` that added each metal, and their links to intervals |
| `GET /holes/:id/flagged-samples` | geologist | Lists all the samples that cross a boundary |
| `PUT /samples/:id/result` | geologist | Adds metals to the sample's result. A value that's already there can't be changed |
| `POST /samples/:id/withdraw-result` | senior | Takes the result, or just its `metals` if any are listed, out of the sample and the report, and keeps it with the `reason` that's sent |
| `GET /samples/:id/withdrawn-results` | geologist | Lists those, oldest first, each with its `ppm`, `reason`, `withdrawn_by` and `withdrawn_at` |
| `POST /batches?name=&replaces=&restore=`, `GET /batches` | geologist, or senior to replace a value or with `restore=true` | Imports a laboratory's file or its reissue, and lists those that were imported, oldest first |
| `POST /batches/:id/withdraw` | senior | Withdraws the values that the batch added and that haven't been withdrawn since, with the `reason` that's sent |
| `DELETE /samples/:id` | geologist, or senior if it has withdrawn results | Deletes a sample that has never had a result, or removes one whose values have all been withdrawn |
| `POST /holes/:id/photos?top=&bottom=` | geologist | Stores the body, a JPEG or a PNG, as a photograph of those depths |
| `GET /holes/:id/photos`, `GET /photos/:id` | geologist | Lists photographs, and sends one |
| `DELETE /photos/:id` | senior | Deletes a photograph |
| `GET /report?hole=1&hole=2` | geologist | Reports on those holes, or on all of them |
| `GET /healthz` | anyone | Says whether the server is running |

A list has up to 200 `items`, or `?limit=` of them. If it has a `next`, pass that as `?after=` for more. The flagged samples come all at once, and take neither. A query name that a route doesn't take gets 400. So does a body, with the code `unexpected_body`, unless it's empty or exactly `{}`. `/healthz` ignores both. A write that's sent again with the same `idempotency-key` header, within a day, isn't done twice, apart from issuing a token.

## What is proved
A proof holds for every input, whenever the code returns an answer. These proofs are about what the service works out in memory. They take the rows that it loaded as given, and they end where it asks the database to save something.

**The log**
- A log's intervals never overlap, and no two that touch have the same description.
- After a new description, each centimeter in its stretch is described as it says, and each one outside is described as before.
- A correction moves each centimeter of its stretch by the same distance, and changes only the depths that it leaves and lands on. Every sample keeps its length and its rock, and no two come to overlap. When a photograph is moved, each centimeter of it goes where its rock does.
- A change's effect can be worked out unless one of its intervals is outside its stretch, two of them overlap, the hole would have over 10,000 intervals, or a sample would be torn or covered. The change is then refused, for the first of those that holds.
- An effect lists exactly the intervals that leave the log and enter it, the samples that move, and the samples that are relinked.
- A sample is linked to just the intervals that it overlaps, and is flagged exactly when one of their ends is inside it.
- An approval works out the effect of a pending change on the hole as it has just read it. It succeeds only if it has asked to save that effect, once, and to record the change as approved. No other route can ask to write intervals.

**Results**
- Each value that's added passes a check against the current and withdrawn values that the check is given. It's refused exactly when it would overwrite a value, bring back a withdrawn one or be a 119th metal, apart from the next two cases.
- A reissue may replace a value only if it names that value's batch, and it never withdraws the old one for a geologist.
- A request is allowed to bring back withdrawn values exactly when it's from a senior geologist or an admin, and is a PUT or a file with `restore=true`.
- A file's row gives nothing but its own values, and only to the sample that was found for it. Unless the file has a problem, that sample then has every one of them.
- A file has a problem if a row is ambiguous or repeated, if one with no match was taken for a new header, or if one that matches has a bad or a refused value. A file with a problem isn't saved.
- Only the two routes that withdraw, and a reissue, can ask to withdraw a value. A reissue asks for no value but one that it replaces.

**The report**
- Every sample that's loaded for the chosen holes is counted once, against its own hole's log, and each sampled rock type has one line.
- The sampled, flagged and assayed lengths are what counting the samples' centimeters one by one gives. Each average is weighted by those centimeters, counts a value below detection as exactly half its limit, and is rounded to the nearest 0.0001 ppm, a half up.
- Apart from that rounding, an average is never above its richest sample or below its poorest.

**Access**
- No caller is both account 1 and known by a stored token.
- Only the routes that show one sample and its withdrawn results can use the function that reads removed samples.

## What the database checks
The database refuses a transaction, from any program, that breaks one of its own rules. The top of src/database.stet lists them all, table by table. These are the main ones:
- Intervals don't overlap, identical neighbors are joined, and samples that haven't been removed don't overlap.
- An interval is written only by a transaction that approves a change which touches it, and a sample is moved only within a correction that's being approved. The database doesn't check that the rows are what that change asked for.
- A value is never changed or deleted. It leaves its sample only if the same transaction keeps an exact copy as withdrawn.
- A decision, a withdrawal and a removal each name a senior geologist or an admin, and are never changed afterward.

The database takes a program's word for who did those things, so a program that has its password can forge them. It doesn't check a value that's added to a result, and its owner can turn any rule off.

## What is only tested
Everything else is only tested, and that includes these jobs that the proofs rest on:
- The SQL loads the right rows and saves the right ones. It finds every photograph that a correction has to move, and leaves out removed samples.
- The check on a new value is given all of the sample's current values, the batch that each came from, and the withdrawn ones unless the request may bring them back.
- A request's token, role, query and body are read rightly, each route refuses the roles that it should, and an old `ADMIN_TOKEN` stops working.
- A file's CSV is read, its units are converted, a second header is noticed and each row's sample is found. No row is missed, and a good file is accepted.
- A PUT adds all of its values or none, and a request that's refused or fails changes nothing.
- Pending changes are superseded, batches are withdrawn, samples are removed and photographs are stored as this page and NOTES.md say.
- The replies are right, including the lists, an import's counts and problems, and the order of the report's lines.

The tests compare the server with a model that keeps a cell for each centimeter, over random work on two holes and three metals. They race requests in a few orders each, lose replies, and crash the server during approvals and imports. They try every route with query names and bodies that it doesn't take, send generated requests, and break the database's rules by direct writes. The scripts in test/ run the built program on the largest hole and the largest batch, and race two copies of it.

When it was measured, a report of a million samples in 2,000 holes, with 40 metals each, took 8 seconds. A batch of 2,000 samples with 118 metals each took 5, while other results were being recorded. Replacing all of its values took 4, or up to 15 when it lost to other writes and had to start again.

## Working on the code
`stet test` runs the tests, and `stet prove` checks the proofs. A change has to pass `stet prove --thorough` and `stet test --thorough --scripts`, whose scripts need Python 3 and psql. AGENTS.md has the rules for changing the code, and NOTES.md those that must always hold.

| Modules in src/ | What they do |
|-|-|
| accounts, holes, changes, samples, recording, batches, withdrawals, photos, report | They have the routes, and main serves them. |
| drill_log, shifts, links, edits | They work out what a change does, with no database. |
| additions, sheets, imports, problems | They work out what a PUT or a file does, with no database. |
| totals, summary | They work out the report. figures and centimeters say what it should be, for the proofs alone. |
| logs, results, matching, stored_batches | They load and save logs, results and batches, and find the samples that a file names. |
| access, inputs, database | They say who may reach which rows, what each route takes, and what the tables and their rules are. |
| depths, assays, texts | They have the types that the others share. |
