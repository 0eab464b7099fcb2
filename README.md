# Splicing a drill log

An HTTP service, on Postgres, that keeps the logs of drill holes. Geologists describe depth intervals, record samples and photographs, and import laboratories' results. A senior geologist can lay a new description over a stretch, or correct a misplaced depth marker. When that change is approved, the service trims and divides the old intervals, joins identical neighbors, relinks the samples and flags those that now cross a boundary. A report gives sampled length and average metal content by rock type across holes.

NOTES.md has the rules and the limits.

## Running it
It needs Postgres 14 or later. Build it with `stet build`, which writes tmp/main.

    export ADMIN_TOKEN=$(openssl rand -hex 16)
    kit/bin/with-database tmp/main &

That serves http://127.0.0.1:8080 on a development database. To use your own, set `DATABASE_URL` and run the program by itself. It creates its tables. `HOST` and `PORT` say where it listens, and `HOSTS` lists the names that it answers to.

Keep the service's database password to the service. Give any other program a read-only role of its own.

To upgrade from a build that can't remove samples, stop every copy of it first. It won't start again on the upgraded database. The upgrade rebuilds an index, which took about a minute for 500,000 samples.

## An example
Depths and lengths are in meters, to two places. Metal content is in parts per million, to four.

    api() { curl -s -w '\n' -H "Authorization: Bearer ${TOKEN:-$ADMIN_TOKEN}" "127.0.0.1:8080$@"; }
    api /accounts --json '{"name": "Sue", "role": "senior"}'
    TOKEN=$(api /accounts/2/token -X POST | jq -r .token)

    # Log a hole, and sample it.
    api /holes --json '{"name": "DH-1"}'
    api /holes/1/descriptions --json '{"stretch": {"top": 0, "bottom": 30}, "intervals": [
      {"top": 0, "bottom": 30, "description": {"rock_type": "granite", "color": "pink"}}]}'
    api /changes/1/approve -X POST
    api /holes/1/samples --json '{"number": "A-100", "stretch": {"top": 11, "bottom": 13}}'
    api /samples/1/result -X PUT --json '{"ppm": {"Au": 2.4, "Cu": 310}}'

    # Describe a vein that was missed. The granite is divided, and the sample is flagged.
    api /holes/1/descriptions --json '{"stretch": {"top": 12.25, "bottom": 14}, "intervals": [
      {"top": 12.25, "bottom": 14, "description": {"rock_type": "quartz vein"}}]}'
    api /changes/2
    api /changes/2/approve -X POST
    api /holes/1/flagged-samples

    # The marker that says 10 m is really at 10.30 m. The vein and the sample move together.
    api /holes/1/corrections --json '{"stretch": {"top": 10, "bottom": 30}, "new_top": 10.3,
      "reason": "Block misplaced after core loss"}'
    api /changes/3/approve -X POST
    api /holes/1/intervals
    api /report

The report has 1.25 m of granite and 0.75 m of quartz vein, each at 2.4 ppm of gold.

## Importing a batch
A laboratory's CSV file can have up to 2,000 rows and 4 MB.

    api '/batches?name=LAB-42' -H 'content-type: text/csv' --data-binary $'sample,Ag_ppb,Zn_pct\nA-100,<5,0.02\nBLANK,<5,'

- The header has `sample`, optionally `hole`, and metals in `ppb`, `ppm` or `pct`, in any order.
- A row names a sample by its exact number, in the hole of that name, or in any if it gives none. A row with no match is skipped, and listed in `unknown_lines`.
- But a row with no match is a `bad_header` if any of its cells could head a metal's column, such as `Zn_pct`, since two files may have been joined there. One that just repeats the header, in order, is skipped.
- A cell is empty, a number, or `<` or `>` before a number above zero, with or without spaces. A `>` cell is skipped, and listed in `over_range_lines`. A `<` one is shown as text, such as `"<0.0050"`, and the report counts it as half.
- The reply also counts the values that were `added`, and those that the samples already had, as `unchanged`.
- Any problem refuses the whole file, with 422 `batch_refused` and the first 100 `problems`. Each has its `line`, a value's `column`, and a `code`: `bad_csv`, `bad_header`, `ambiguous_sample`, `repeated_sample`, `bad_value`, `result_is_final`, `result_withdrawn` or `too_many_metals`.
- A value that was ever withdrawn or replaced, for that sample and metal, is `result_withdrawn`, whoever sends the file. To bring it back, a senior geologist or an admin adds `restore=true` to the query. A geologist who does that gets 403 `needs_senior`. `restore=false` is the same as none, and anything else gets 400.

### A reissued file
To correct a batch, name it by its id in `replaces`, which may be repeated. An id that's no batch gets 404.

    api '/batches?name=LAB-42b&replaces=1' -H 'content-type: text/csv' --data-binary $'sample,Ag_ppb,Zn_pct\nA-100,<5,0.025'

- Where a cell differs from a value that a named batch added, the new value takes its place and belongs to the new batch. Any other value that differs is still `result_is_final`.
- A value that's equal, left out, empty or given as `>` stays, and keeps its batch.
- Each sample lists the values that it lost as one withdrawn result, with the reason "Replaced by LAB-42b". Withdrawing the new batch doesn't bring them back.
- The reply and the list of batches count them as `replaced`, apart from `added`.
- Only a senior geologist or an admin can replace a value. A geologist's file that would do so gets 403 `needs_senior`.

## Removing a sample
If a sample was entered wrongly and already has a result, a senior geologist withdraws the result and then sends `DELETE /samples/:id`.

- The removed sample is in no list, link, report or later change's effect. It matches no file's row, is in no correction's way, and doesn't count toward the hole's limit.
- Its depths and its number are free. A sample that takes them is a new one, with no history.
- `GET /samples/:id` gives just its `id`, `hole_id`, `number`, last `stretch`, `removed_by` and `removed_at`. Its withdrawn results can still be read, and any write to it gets 404.

## Routes
The roles are `geologist`, `senior` and `admin`, and each may do all that the ones before it may. `ADMIN_TOKEN` signs in as account 1, and nothing else does. To change it, restart every copy of the server with the new value.

| Route | Who | What it does |
|-|-|-|
| `POST /accounts`, `POST /accounts/:id/token` | admin | Adds an account, and issues a token that replaces the last one issued for it. Account 1 can't have one |
| `GET /accounts` | admin | Lists every account's `id`, `name` and `role`, in order of id |
| `POST /holes`, `GET /holes` | geologist | Adds and lists holes |
| `GET /holes/:id/intervals` | geologist | Lists the accepted intervals, with the ids of their samples and photographs |
| `POST /holes/:id/descriptions` | geologist, or senior if any of the stretch is already described | Proposes a description. Its fields are `rock_type`, and optionally `color`, `grain_size`, `alteration` and `notes` |
| `POST /holes/:id/corrections` | senior | Proposes to shift a stretch of core, so that it begins at `new_top` |
| `GET /holes/:id/changes?status=` | geologist | Lists changes, which are `pending`, `approved`, `rejected` or `superseded` |
| `GET /changes/:id` | geologist | Shows a change and its `effect`: what it would do now, or what it did. One that can't be approved now has an `obstacle` instead |
| `POST /changes/:id/approve`, `…/reject` | senior | Decides a pending change |
| `POST /holes/:id/samples` | geologist | Adds a sample |
| `GET /holes/:id/samples`, `GET /samples/:id` | geologist | Shows samples, with their results, the `batches` that added each metal, and their links to intervals |
| `GET /holes/:id/flagged-samples` | geologist | Lists all the samples that cross a boundary |
| `PUT /samples/:id/result` | geologist | Adds metals to the sample's result. A value that's already there can't be changed |
| `POST /samples/:id/withdraw-result` | senior | Takes the result, or just its `metals` if any are listed, out of the sample and the report, and keeps it with the `reason` that's sent |
| `GET /samples/:id/withdrawn-results` | geologist | Lists those, oldest first, each with its `ppm`, `reason`, `withdrawn_by` and `withdrawn_at` |
| `POST /batches?name=&replaces=&restore=`, `GET /batches` | geologist, or senior to replace a value or with `restore=true` | Imports a laboratory's file or its reissue, and lists those that were imported, oldest first |
| `POST /batches/:id/withdraw` | senior | Withdraws the values that the batch added and that haven't been withdrawn since, with the `reason` that's sent |
| `DELETE /samples/:id` | geologist, or senior if it has withdrawn results | Deletes a sample that has never had a result, or removes one whose values have all been withdrawn |
| `POST /holes/:id/photos?top=&bottom=` | geologist | Stores the body, a JPEG or a PNG, as a photograph of those depths |
| `GET /holes/:id/photos`, `GET /photos/:id` | geologist | Lists photographs, and sends one |
| `DELETE /photos/:id` | senior | Deletes a photograph |
| `GET /report?hole=1&hole=2` | geologist | Reports on those holes, or on all of them |
| `GET /healthz` | anyone | Says whether the server is ready |

A list has up to 200 `items`, or `?limit=` of them. If it has a `next`, pass that as `?after=` for more. The flagged samples come all at once, and take neither. A query name that a route doesn't take gets 400. So does a body, with the code `unexpected_body`, unless it's empty or exactly `{}`. `/healthz` ignores both. A write that's sent again with the same `idempotency-key` header isn't done twice, apart from issuing a token.

## What's proved, and what isn't
A proof here covers every input, for calls that return. It covers what's worked out in memory, and stops at the database. Loading the right rows and writing the answer back are only tested, apart from the database's own rules below.

### Proved
**Of a change:**
- A log's intervals never overlap, and no two that touch have the same description.
- After a new description, each centimeter in its stretch is described as it says, and each one outside is described as before. So a join never loses a field.
- A correction moves each centimeter of its stretch by the same distance, and changes nothing but the depths that it leaves and lands on. Every sample keeps its length and the rock at each of its centimeters, and no two come to overlap.
- When a correction moves a photograph, each centimeter goes where its rock does. That it moves every photograph that it should is only tested.
- A change is refused exactly when one of its intervals is outside its stretch, two of them overlap, the hole would have over 10,000 intervals, or a sample would be torn or covered. The refusal names the first of those that holds. Refusing a malformed request or the wrong role is only tested.
- A change's `effect` lists exactly the intervals that leave the log and those that enter it. Each overlaps or touches the depths that the change reaches.
- It lists a sample as moved exactly when that's wholly in a corrected stretch, and as relinked exactly when it moved or its links changed. Each moved sample is given the depths at which it keeps its rock.
- A sample is linked to just the intervals that it overlaps, and is flagged exactly when one of their ends is inside it. The list of a hole's flagged samples, and the ids of samples and photographs that are listed with an interval, are only tested.

**Of an approval:**
- It works out the pending change's effect on the hole's log and samples as it has just read them, and asks to save that effect once.
- It succeeds only if it has also asked to record the change as approved, with that effect, and for a correction, to move the samples and photographs.

**Of adding to a result,** by a PUT or a batch:
- Each new value passes a check that keeps three rules: no value is overwritten unless a reissue replaces it, no result gets more than 118 metals, and none of the withdrawn values that it's given comes back. That it's given all of the sample's current values, and its withdrawn ones unless restoring is allowed, is only tested.
- An import allows restoring exactly when its request has `restore=true`, and then only for a senior geologist or an admin. A PUT allows it for just those two roles. Reading the query string is only tested.
- The check calls a value unchanged exactly when the sample has the same one, and refuses it only if it would break one of those rules.
- A batch's row gives nothing but its own values, and only to the sample that was found for it. Unless the file has a problem, that sample then has every one of them.
- A row gives the file a problem if it's ambiguous or repeated, if it has no match and was taken for a new header, or if it matches a sample and has a bad or a refused value. A file with a problem isn't recorded.
- The rest is only tested: reading the CSV, telling which rows look like a header, converting units, finding each row's sample, that no row is missed, that a good file is accepted, and the reply's counts and problems. So is that a PUT adds all of its values, or is refused and adds none.

**Of a reissue:**
- It replaces a value only with one that differs, and only if the request names that value's batch. Looking up each value's batch, and recording the new one's, are only tested.
- It asks to withdraw no value but one that it replaces, and never does so for a geologist.
- One that has a problem isn't recorded. That a refused or a failed one changes nothing at all is only tested.

**Of who may do what:**
- Only an approval can use the function that lets intervals be written. Only the two routes that withdraw, and a reissue, can use the one that lets a value be withdrawn. Both functions need a caller who was found to be a senior geologist or an admin. Finding that out is only tested.
- Only the routes that show one sample and its withdrawn results can use the function that reads removed samples. That the other functions leave them out, and who may remove one, are only tested.
- No caller is both account 1 and known by a stored token. Telling which token a request came with, and that an old ADMIN_TOKEN stops working, are only tested.

**Of the report:**
- Each sampled rock type has one line. Its sampled, flagged and assayed lengths are what counting the samples' centimeters one by one gives. Each average is weighted by those centimeters, counts a value below detection as exactly half its limit, and is rounded to the nearest 0.0001 ppm, a half up.
- Every sample of the chosen holes is counted once, against its own hole's log, however many samples and holes there are. The route asks for the holes that its request names, and returns their report unchanged. Reading the query string, finding those holes and leaving out removed samples are only tested.
- Apart from that rounding, an average is never above its richest sample or below its poorest. A flagged or an assayed length is never more than the sampled one.

### Checked as it runs
The database refuses a transaction, from any program, unless:
- Intervals don't overlap, and identical neighbors are joined. The server checks both again each time that it loads a log.
- Each interval that it writes overlaps or touches a change that it approves, and each sample that it moves stays within a correction that it approves. It doesn't check that the rows are what that change asked for.
- A change begins as pending, and what it asks for is never edited. Its decision names a senior geologist or an admin, and is never changed or deleted.
- Samples that haven't been removed don't overlap, and every sample keeps its length, hole and number.
- A sample is removed only if it has no current value, and in the name of a senior geologist or an admin. It's never changed after that.
- A value is never changed or deleted, whether it's current or withdrawn. It leaves its sample only if the same transaction keeps an exact copy as withdrawn, in the name of a senior geologist or an admin.
- A batch is never changed or deleted, and a current value keeps the batch that it came with.

These don't stop the database's owner from turning a rule off, and the database takes a program's word for who decided, withdrew or removed. So a program that has its password can forge an approval, a withdrawal or a removal. Nor does the database check a value that's added to a result.

### Only tested
The SQL that loads and saves, the rest of sign-in, the other routes' roles, superseding, the rest of recording and withdrawing results and batches, removing samples, refusing control characters, storing photographs, the limits on samples and photographs, the order of the report's lines, and the JSON that's sent.
- A model that keeps a cell for each centimeter is compared with the server, on two holes and three metals, while values and batches are recorded, reissued, withdrawn and recorded again, while samples are removed and their places taken, and on reports of holes with up to 1,001 samples.
- Files that are drawn at random are joined, and have to give what they would apart, or be refused.
- Simulations race two or three requests, in 9 to 16 orders each, and lose replies and crash the server during an approval, an import, a reissue and a batch's withdrawal.
- A search sends generated requests, and fails on a 500. Another tries every route as each role, apart from the three for accounts, which have plain tests.
- Every route that writes is tried with a token that's replaced while the request is arriving.
- Every route is tried with query names that it takes and ones that it doesn't, and with bodies that it has to refuse without changing a row.
- The database's rules are tried by direct writes that break them.
- The scripts in test/ race two copies of the built program, run a hole that's at every limit and one whose photographs are much divided, import, reissue and withdraw the largest batch, and keep working beside that, beside a large approval and beside 40 reports. They need Python 3 and psql.

A report of a million samples in 2,000 holes, with 40 metals each, took 8 seconds. A batch of 2,000 samples with 118 metals each took 5, while other results were being recorded. Replacing all of its values took 4, or up to 15 when it lost to other writes and had to start again.

## The code
src/drill_log, shifts, links, edits, additions, sheets, imports, totals and summary have the rules, and don't touch the database. src/centimeters and figures say what the report should be, for claims alone. src/holes, changes, samples, batches, photos, report and accounts have the routes. src/logs loads and saves a hole, src/results does so for results, src/access says who may write what, src/inputs lists each route's query names and whether it takes a body, and src/database has the tables.
