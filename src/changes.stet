// The routes for changes to a log. A change is proposed first, and does nothing until a senior
// geologist approves it.
import error
import json { Json }
import sql { Row }
import server/db { Tx }
import server/http { Created }
import server/row
import server/row_ids { Id }
import server/verbs { Verbs }
import ./access { Changes, Geologist, Senior }
import ./depths { Span }
import ./drill_log { DrillLog, Interval, Notes }
import ./edits { Edit, NewDescription, Refusal }
import ./holes
import ./logs

pub fn add_routes(edit router: http.Router<Text>) {
  router.with(http.Options { max_body: 2_000_000 }, group => {
    group.change("POST /holes/:hole_id/descriptions", propose_description)
  })

  router.change("POST /changes/:id/approve", approve)
}

type Status = pending | approved
Status is Json
Status is Row

data Change is Json, Row {
  id: Id<Changes>,
  hole_id: Int,
  status: Status,
  reason: Text,
  proposed_by: Int,
  proposed_at: Moment,
  decided_by: Int?,
  decided_at: Moment?,
}

data Proposal is Row { id: Int, hole_id: Int, status: Status, request: json.AsText<Edit> }

data DescriptionRequest is Json { stretch: Span, intervals: List<Interval>, reason: Notes = "" }

fn propose_description(
  caller: Geologist,
  edit tx: Tx,
  hole_id: Int,
  new: DescriptionRequest,
) -> Created<Change> {
  request = Edit.describe(NewDescription { stretch: new.stretch, intervals: new.intervals })
  propose(edit tx, caller, hole_id, request, new.reason)
}

fn propose(
  edit tx: Tx,
  caller: Geologist,
  hole_id: Int,
  request: Edit,
  reason: Str,
) -> Created<Change> {
  holes.must_exist(edit tx, hole_id)
  log = logs.load(edit tx, hole_id)
  reach = request.reach()
  if log.describes_any_of(reach) { access.must_be_senior(caller) }
  _ = apply(request, log)  // What can't be approved is refused now.
  Created(row.required(tx.execute_one<Change>("""
    insert into {access.writable_changes(caller)} (hole_id, request, top, bottom, reason, proposed_by)
    values ({hole_id}, {json.AsText(request)}, {reach.top}, {reach.bottom}, {reason},
      {access.account_id(caller)})
    returning *
    """)))
}

fn approve(senior: Senior, edit tx: Tx, id: Int) -> Change {
  proposal = find_pending(edit tx, senior, id)
  before = logs.load(edit tx, proposal.hole_id)
  after = apply(proposal.request.value, before)
  logs.save(edit tx, senior, proposal.hole_id, edits.effect(before, after))
  decide(edit tx, senior, id, :approved)
}

fn find_pending(edit tx: Tx, senior: Senior, id: Int) -> Proposal {
  proposal = error.found(tx.find_for_update<Proposal>(access.writable_changes(senior.caller), id))
  if proposal.status != :pending {
    fail error.conflict("the change is already {proposal.status}", code: "not_pending")
  }

  proposal
}

fn decide(edit tx: Tx, senior: Senior, id: Int, status: Status) -> Change {
  row.required(tx.execute_one<Change>("""
    update {access.writable_changes(senior.caller)}
    set status = {status}, decided_by = {access.account_id(senior.caller)}, decided_at = now()
    where id = {id} returning *
    """))
}

fn apply(request: Edit, log: DrillLog) -> DrillLog {
  request.applied_to(log) catch refusal { fail explain(refusal) }
}

fn explain(refusal: Refusal) -> error.Error {
  match refusal {
    :outside_stretch => error.bad_request("an interval is outside the stretch", "outside_stretch")
    :overlapping_intervals => error.bad_request("two intervals overlap", "overlapping_intervals")
    :too_many_intervals =>
      error.conflict("a hole can have {edits.max_intervals} intervals", "too_many_intervals")
  }
}
