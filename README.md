# Splicing a drill log

An HTTP service, on Postgres, that keeps the logs of drill holes. Geologists describe depth intervals, and record samples and photographs. A senior geologist can lay a new description over a stretch, or correct a misplaced depth marker. When that change is approved, the service trims and divides the old intervals, joins identical neighbors, relinks the samples and flags those that now cross a boundary. A report gives sampled length and average metal content by rock type across holes.

NOTES.md has the open questions, the rules, and the limits.

## Running it
It needs Postgres 14 or later. Build it with `stet build`, which writes tmp/main.

    export ADMIN_TOKEN=$(openssl rand -hex 16)
    kit/bin/with-database tmp/main &

That serves http://127.0.0.1:8080 on a development database. To use your own, set `DATABASE_URL` and run the program by itself. It creates its tables. `HOST` and `PORT` say where it listens, and `HOSTS` lists the names that it answers to.

## An example
Depths and lengths are in meters, to two places. Metal content is in parts per million, to four.

    api() { curl -s -w '\n' -H "Authorization: Bearer ${TOKEN:-$ADMIN_TOKEN}" "127.0.0.1:8080$@"; }
    api /accounts --json '{"name": "Sue", "role": "senior"}'
    TOKEN=$(api /accounts/2/token -X POST | jq -r .token)

    # Log a hole, and sample it.
    api /holes --json '{"name": "DH-1"}'
    api /holes/1/descriptions --json '{"stretch": {"top": 0, "bottom": 30}, "intervals": [
      {"top": 0, "bottom": 30, "description": {"rock_type": "granite", "color": "pink"}}]}'
    api /changes/1/approve -X POST
    api /holes/1/samples --json '{"number": "A-100", "stretch": {"top": 11, "bottom": 13}}'
    api /samples/1/result -X PUT --json '{"ppm": {"Au": 2.4, "Cu": 310}}'

    # Describe a vein that was missed. The granite is divided, and the sample is flagged.
    api /holes/1/descriptions --json '{"stretch": {"top": 12.25, "bottom": 14}, "intervals": [
      {"top": 12.25, "bottom": 14, "description": {"rock_type": "quartz vein"}}]}'
    api /changes/2
    api /changes/2/approve -X POST
    api /holes/1/flagged-samples

    # The marker that says 10 m is really at 10.30 m. The vein and the sample move together.
    api /holes/1/corrections --json '{"stretch": {"top": 10, "bottom": 30}, "new_top": 10.3,
      "reason": "Block misplaced after core loss"}'
    api /changes/3/approve -X POST
    api /holes/1/intervals
    api /report

The report has 1.25 m of granite and 0.75 m of quartz vein, each at 2.4 ppm of gold.

## Routes
The roles are `geologist`, `senior` and `admin`, and each may do all that the ones before it may.

| Route | Who | What it does |
|-|-|-|
| `POST /accounts`, `POST /accounts/:id/token` | admin | Adds an account, and issues a token that replaces its last one |
| `POST /holes`, `GET /holes` | geologist | Adds and lists holes |
| `GET /holes/:id/intervals` | geologist | Lists the accepted intervals, with the ids of their samples and photographs |
| `POST /holes/:id/descriptions` | geologist, or senior if any of the stretch is already described | Proposes a description. Its fields are `rock_type`, and optionally `color`, `grain_size`, `alteration` and `notes` |
| `POST /holes/:id/corrections` | senior | Proposes to shift a stretch of core, so that it begins at `new_top` |
| `GET /holes/:id/changes?status=` | geologist | Lists changes, which are `pending`, `approved`, `rejected` or `superseded` |
| `GET /changes/:id` | geologist | Shows a change and its `effect`: what it would do now, or what it did. One that can't be approved now has an `obstacle` instead |
| `POST /changes/:id/approve`, `…/reject` | senior | Decides a pending change |
| `POST /holes/:id/samples` | geologist | Adds a sample |
| `GET /holes/:id/samples`, `GET /samples/:id` | geologist | Shows samples, with their results and their links to intervals |
| `GET /holes/:id/flagged-samples` | geologist | Lists all the samples that cross a boundary |
| `PUT /samples/:id/result` | geologist | Records the laboratory's result |
| `DELETE /samples/:id` | geologist | Deletes a sample that has no result |
| `POST /holes/:id/photos?top=&bottom=` | geologist | Stores the body, a JPEG or a PNG, as a photograph of those depths |
| `GET /holes/:id/photos`, `GET /photos/:id` | geologist | Lists photographs, and sends one |
| `DELETE /photos/:id` | senior | Deletes a photograph |
| `GET /report?hole=1&hole=2` | geologist | Reports on those holes, or on all of them |
| `GET /healthz` | anyone | Says whether the server is ready |

A list has up to 200 `items`. If it has a `next`, pass that as `?after=` for more. A write that's sent again with the same `idempotency-key` header isn't done twice, apart from issuing a token.

## What's proved, and what isn't
**Proved, for every input,** of the code that works out a change or a total in memory:
- A log's intervals never overlap, and no two that touch have the same description.
- After a new description, each centimeter in its stretch is described as it says, and each one outside is described as before. So a join never loses a field.
- A correction moves each centimeter of its stretch by the same distance, and changes nothing but the depths that it leaves and lands on. It keeps every sample's length, the rock at each of its centimeters, and samples apart. It refuses a sample only if that would be torn or covered.
- A sample is linked to just the intervals that it overlaps, and is flagged exactly when one of their ends is inside it.
- Adding a sample to the report adds exactly its length, and gives each rock type the part that's linked to it. An average's division is rounded to the nearest 0.0001 ppm.

**Checked by the database on every write:** intervals don't overlap, samples don't overlap or change length, a result is never changed or deleted, and a decision on a change is final.

**Only tested:** loading and saving those results, listing the samples that a change moves or relinks, when a description is refused, finding the report's samples, its sums of metal and of flagged length, photographs, roles, and approval. The tests compare the server with a model that keeps a cell for each centimeter, race its callers, and lose replies and crash it during an approval. The scripts in test/ race two copies of the built program, and run a hole that's at every limit. They need Python 3 and psql.

A report of a million samples in 2,000 holes, with 40 metals each, took 8 seconds.

## The code
src/drill_log, shifts, links, edits and totals have the rules, and don't touch the database. src/holes, changes, samples, photos, report and accounts have the routes. src/logs loads and saves a hole, src/access says who may write what, and src/database has the tables.
