// The routes for changes to a log. A change is proposed first, and does nothing until a senior
// geologist approves it.
import error
import format { Flat }
import json { Json }
import sql { Row }
import server/db { Page, Tx }
import server/http { Created }
import server/row
import server/row_ids { Id }
import server/verbs { Verbs }
import ./access { Bearer, Changes, Geologist, Senior }
import ./depths { Span }
import ./drill_log { Interval }
import ./edits { Edit, Effect, NewDescription, Refusal }
import ./holes
import ./inputs { Paging }
import ./logs
import ./shifts { Shift }
import ./texts { Reason }

pub fn add_routes(edit router: http.Router<Bearer>) {
  // One change may rewrite every interval of the largest hole.
  router.with(http.Options { cpu: 5s, memory: 1 << 30 }, large => {
    large.with(http.Options { max_body: 32_000_000 }, group => {
      group.change("POST /holes/:hole_id/descriptions", propose_description)
    })

    large.change("POST /holes/:hole_id/corrections", propose_correction)

    // It may lose to other writes a few times, and then wait for its turn to run alone.
    large.with(http.Options { time_limit: 2m }, group => {
      group.change("POST /changes/:id/approve", approve)
    })

    large.change("POST /changes/:id/reject", reject)
    large.query("GET /changes/:id", show_change)
  })

  router.query("GET /holes/:hole_id/changes", list_changes)
}

// A pending change is superseded when another is approved for any of the same depths.
type Status = pending | approved | rejected | superseded
Status is Json
Status is Row

data Change is Json, Row {
  id: Id<Changes>,
  hole_id: Int,
  status: Status,
  reason: Text,
  proposed_by: Int,
  proposed_at: Moment,
  decided_by: Int?,
  decided_at: Moment?,
}

// This leaves out a change's request and its effect, which may be large.
const change_columns: Sql =
  "id, hole_id, status, reason, proposed_by, proposed_at, decided_by, decided_at"

// `effect` is what an approved change did.
data Proposal is Row {
  id: Int,
  hole_id: Int,
  status: Status,
  request: json.AsText<Edit>,
  effect: json.AsText<Effect>?,
}

// JSON spends six bytes on a control character, so a hole full of them would make an effect that's
// too large to save. One can also hide the difference between two rock types. `Description` itself
// allows them, since a stored one may have some.
data DescriptionRequest { stretch: Span, intervals: List<Interval>, reason: Reason = "" }
  where intervals.all(interval => interval.description.is_plain_text()),
    "a description can't have control characters, apart from tabs and line breaks"

DescriptionRequest is Json

fn propose_description(
  caller: Geologist,
  edit tx: Tx,
  hole_id: Int,
  new: DescriptionRequest,
) -> Created<Change> {
  if logs.describes_any_of(edit tx, hole_id, new.stretch) { _ = access.must_be_senior(caller) }
  request = Edit.describe(NewDescription { stretch: new.stretch, intervals: new.intervals })
  propose(edit tx, caller, hole_id, request, new.reason)
}

data CorrectionRequest is Json { shift: Flat<Shift>, reason: Reason = "" }

fn propose_correction(
  senior: Senior,
  edit tx: Tx,
  hole_id: Int,
  new: CorrectionRequest,
) -> Created<Change> {
  propose(edit tx, senior.caller, hole_id, :shift(new.shift.value), new.reason)
}

fn propose(
  edit tx: Tx,
  caller: Geologist,
  hole_id: Int,
  request: Edit,
  reason: Str,
) -> Created<Change> {
  holes.must_exist(edit tx, hole_id)
  _ = work_out_effect(edit tx, hole_id, request) catch Refusal(why) { fail explain(why) }
  reach = request.reach()
  Created(row.required(tx.execute_one<Change>("""
    insert into {access.own_proposals(caller)} (hole_id, request, top, bottom, reason, proposed_by)
    values ({hole_id}, {json.AsText(request)}, {reach.top}, {reach.bottom}, {reason},
      {caller.account_id})
    returning {change_columns}
    """)))
}

fn approve(senior: Senior, edit tx: Tx, id: Int) -> Change {
  // What's saved is the effect of this pending change, on its own hole as that now is.
  claim before logs.save(_, _, hole_id, request, effect) {
    (any find_pending(_, found_id) returned proposal {
      found_id == id and proposal.hole_id == hole_id and proposal.request.value == request
    })
      and any work_out_effect(_, hole, edit_made) returned worked_out {
        hole == hole_id and edit_made == request and worked_out == effect
      }
  }

  // It's saved once, and the change is then recorded as approved, with that effect.
  claim logs.save.calls.size <= 1
  claim if succeeds {
    any logs.save(_, _, _, _, effect) returned _ {
      any decide(_, _, decided_id, status, recorded) returned _ {
        decided_id == id and status == :approved and recorded == effect
      }
    }
  }

  proposal = find_pending(edit tx, id)
  holes.lock(edit tx, senior.caller, proposal.hole_id)
  request = proposal.request.value
  effect = work_out_effect(edit tx, proposal.hole_id, request) catch Refusal(why) {
    fail explain(why)
  }

  logs.save(edit tx, senior, proposal.hole_id, request, effect)
  supersede_others(edit tx, senior, proposal)
  decide(edit tx, senior, id, :approved, effect)
}

fn reject(senior: Senior, edit tx: Tx, id: Int) -> Change {
  _ = find_pending(edit tx, id)
  decide(edit tx, senior, id, :rejected, none)
}

fn work_out_effect(edit tx: Tx, hole_id: Int, request: Edit) -> Effect {
  claim if succeeds {
    any logs.load(_, log_hole) returned log {
      any logs.load_samples(_, sample_hole) returned samples {
        log_hole == hole_id and sample_hole == hole_id and result == request.effect_on(log, samples)
      }
    }
  }

  log = logs.load(edit tx, hole_id)
  request.effect_on(log, logs.load_samples(edit tx, hole_id))
}

// Their authors wrote them without seeing this change, so approving one would silently undo it.
fn supersede_others(edit tx: Tx, senior: Senior, approved: Proposal) {
  reach = approved.request.value.reach()
  tx.execute("""
    update {access.decidable_changes(senior)}
    set status = 'superseded', decided_by = {senior.caller.account_id}, decided_at = now()
    where hole_id = {approved.hole_id} and status = 'pending' and id <> {approved.id}
      and top < {reach.bottom} and bottom > {reach.top}
    """)
}

fn find_pending(edit tx: Tx, id: Int) -> Proposal {
  claim if succeeds { result.status == :pending }

  proposal = error.found(tx.find<Proposal>(access.changes(), id))
  if proposal.status != :pending {
    fail error.conflict("the change is already {proposal.status}", code: "not_pending")
  }

  proposal
}

fn decide(edit tx: Tx, senior: Senior, id: Int, status: Status, effect: Effect?) -> Change {
  row.required(tx.execute_one<Change>("""
    update {access.decidable_changes(senior)}
    set status = {status}, decided_by = {senior.caller.account_id}, decided_at = now(),
      effect = {effect.map(each => json.AsText(each))}
    where id = {id} returning {change_columns}
    """))
}

data ChangeDetails is Json {
  change: Flat<Change>,
  request: Edit,
  effect: Effect?,
  obstacle: Text? = none,
}

// A pending change is shown with what it would do if it were approved now, or with why it can't be.
fn show_change(_: Geologist, edit tx: Tx, id: Int) -> ChangeDetails {
  change = error.found(tx.find<Change>(access.changes(), id))
  proposal = row.required(tx.find<Proposal>(access.changes(), id))
  var details = ChangeDetails {
    change: Flat(change),
    request: proposal.request.value,
    effect: proposal.effect.map(saved => saved.value),
  }

  if proposal.status == :pending {
    details.effect = work_out_effect(
      edit tx,
      proposal.hole_id,
      details.request,
    ) catch Refusal(why) {
      details.obstacle = explain(why).public_message()
      return details
    }
  }

  details
}

data ChangeFilter is http.Query { status: Status? = none }

fn list_changes(
  _: Geologist,
  edit tx: Tx,
  hole_id: Int,
  filter: ChangeFilter,
  paging: Paging,
) -> Page<Change> {
  holes.must_exist(edit tx, hole_id)
  var rows = access.changes().where("hole_id = {hole_id}")
  if filter.status is some(status) { rows = rows.where("status = {status}") }
  tx.page<Change>(rows, "id", paging.page())
}

fn explain(refusal: Refusal) -> error.Error {
  match refusal {
    :outside_stretch => error.bad_request("an interval is outside the stretch", "outside_stretch")
    :overlapping_intervals => error.bad_request("two intervals overlap", "overlapping_intervals")
    :too_many_intervals =>
      error.conflict("a hole can have {edits.max_intervals} intervals", "too_many_intervals")
    :sample_in_the_way(id) => error.conflict(
      "sample {id} would be torn in two, or covered by other rock",
      "sample_in_the_way",
    )
  }
}
