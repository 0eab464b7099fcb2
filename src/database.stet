// The tables, and the rules that the database keeps whichever program writes to it.
//
// The steps below are a history, and a comment says where a later one has superseded one of them.
// This list has the rules that are in force today, apart from primary and foreign keys. Each is
// made by the step of its own name, or else by the step in brackets. A test compares the names in
// this list with the database's.
//
// ## account
// - account_token_hash_key: No two accounts have the same token. [create_account]
//
// ## hole
// - hole_name_key: No two holes have the same name. [create_hole]
// - identical_neighbors_are_joined: No two of its intervals that touch have the same description.
//
// ## rock_interval
// - rock_interval_check: Its top is 0 or deeper, and above its bottom. [create_rock_interval]
// - intervals_never_overlap: No two in a hole overlap. [create_rock_interval]
// - interval_is_added_by_an_approval: The same transaction approves a change that it touches.
// - interval_is_changed_by_an_approval: The same goes for an update, which keeps its hole.
// - interval_is_removed_by_an_approval: The same goes for a deletion.
//
// ## change
// - change_begins_pending: It's added as pending.
// - proposal_is_never_edited: Its hole, its request, its depths and its author stay as they were.
// - only_a_senior_decides: An update names a senior geologist or an admin as having decided it.
// - decision_is_final: Only a pending one can be updated.
// - decision_is_never_deleted: Only a pending one can be deleted.
//
// ## sample
// - sample_check: Its top is 0 or deeper, and above its bottom. [create_sample]
// - sample_hole_id_number_key: No two in a hole have the same number, unless one has been removed.
//   [add_sample_removal]
// - samples_never_overlap: No two in a hole overlap, unless one has been removed.
//   [add_sample_removal]
// - sample_keeps_its_length: It may move, but is never made longer or shorter.
// - sample_keeps_its_hole_and_number: Neither ever changes.
// - sample_is_moved_by_an_approval: It moves only within a correction that the same transaction
//   approves.
// - result_is_never_altered_or_lost: Its result may gain metals. A value never changes, and leaves
//   only if the same transaction copies it to withdrawn_result. [value_leaves_only_by_withdrawal]
// - result_is_never_deleted: It can't be deleted while it has a result. The foreign key of
//   withdrawn_result keeps one that has ever had a result, too.
// - value_keeps_its_batch: `batches` names only current values, and never changes for one of them.
// - removal_is_signed: `removed_by` and `removed_at` are set together. [add_sample_removal]
// - removed_sample_has_no_value: A removed one has no current result. [add_sample_removal]
// - only_a_senior_removes: An update can only name a senior geologist or an admin as `removed_by`.
// - removed_sample_is_never_altered: A removed one can't be updated.
//
// ## withdrawn_result
// - only_a_senior_withdraws: It's added in the name of a senior geologist or an admin.
// - withdrawn_result_is_never_altered: It can't be updated.
// - withdrawn_result_is_never_deleted: It can't be deleted.
//
// ## batch
// - batch_is_never_altered: It can't be updated.
// - batch_is_never_deleted: It can't be deleted.
//
// ## photo_stretch
// - photo_stretch_check: Its top is 0 or deeper, and above its bottom. [create_photo]

import server/db
import server/db_rules
import server/idempotency_sql

pub type Migrations {}

// At startup the server runs any of these that it hasn't run before. To change a table, add a step
// at the end, and never edit one that has run. Then bring the list above up to date.
pub Migrations is db.Schema {
  steps = [
    // This keeps the server from starting on another app's database.
    db.app_id("10fe0191df397687"),
    idempotency_sql.create_table,
    db.step(
      "create_account",
      """
        create table account (
          id bigserial primary key,
          name text not null,
          role text not null,
          token_hash bytea unique);
        insert into account (name, role) values ('admin', 'admin')
        """,
    ),
    db.step(
      "create_hole",
      "create table hole (id bigserial primary key, name text not null unique)",
    ),
    db.step(
      "create_rock_interval",
      """
        create table rock_interval (
          hole_id bigint not null references hole,
          top numeric(7, 2) not null,
          bottom numeric(7, 2) not null,
          rock_type text not null,
          color text not null,
          grain_size text not null,
          alteration text not null,
          notes text not null,
          primary key (hole_id, top),
          check (0 <= top and top < bottom),
          -- Comparing the hole as a range of one id spares the database an extension.
          constraint intervals_never_overlap exclude using gist (
            int8range(hole_id, hole_id, '[]') with &&, numrange(top, bottom) with &&))
        """,
    ),
    db.step(
      "create_change",
      """
        create table change (
          id bigserial primary key,
          hole_id bigint not null references hole,
          request jsonb not null,
          top numeric(7, 2) not null,
          bottom numeric(7, 2) not null,
          reason text not null,
          status text not null default 'pending',
          proposed_by bigint not null references account,
          proposed_at timestamptz not null default now(),
          decided_by bigint references account,
          decided_at timestamptz);
        create index change_by_hole on change (hole_id, id)
        """,
    ),
    db.step("add_change_effect", "alter table change add column effect jsonb"),
    db_rules.on_update("decision_is_final", "change", "old.status = 'pending'"),
    // Superseded in part: add_sample_removal replaces the unique number and samples_never_overlap
    // with ones that leave out removed samples.
    db.step(
      "create_sample",
      """
        create table sample (
          id bigserial primary key,
          hole_id bigint not null references hole,
          number text not null,
          top numeric(7, 2) not null,
          bottom numeric(7, 2) not null,
          unique (hole_id, number),
          check (0 <= top and top < bottom),
          -- It's checked at the end of each statement, so that one can move several samples.
          constraint samples_never_overlap exclude using gist (
            int8range(hole_id, hole_id, '[]') with &&, numrange(top, bottom) with &&) deferrable);
        create index sample_by_depth on sample (hole_id, top)
        """,
    ),
    db.step("add_sample_assay", "alter table sample add column assay jsonb"),
    // Superseded: it's dropped below, since a result can now grow and be withdrawn.
    db_rules.on_update(
      "result_is_never_altered",
      "sample",
      "old.assay is null or new.assay = old.assay",
    ),
    db_rules.on_delete("result_is_never_deleted", "sample", "old.assay is null"),
    db_rules.on_update(
      "sample_keeps_its_length",
      "sample",
      "new.bottom - new.top = old.bottom - old.top",
    ),
    db.step(
      "create_photo",
      """
        create table photo (
          id bigserial primary key,
          hole_id bigint not null references hole,
          media_type text not null,
          picture bytea not null);
        create index photo_by_hole on photo (hole_id, id);
        create table photo_stretch (
          hole_id bigint not null references hole,
          photo_id bigint not null references photo on delete cascade,
          top numeric(7, 2) not null,
          bottom numeric(7, 2) not null,
          primary key (photo_id, top),
          check (0 <= top and top < bottom));
        create index photo_stretch_by_hole on photo_stretch (hole_id)
        """,
    ),
    // A repair, which leaves no rule behind. The service never stored identical neighbors, but
    // another program may have. The rows of one run all have the same length of other rock above
    // them.
    db.step(
      "join_stored_neighbors",
      """
        create temporary table run on commit drop as
          select hole_id, min(top) as top, max(bottom) as bottom
          from (
            select *, bottom - sum(bottom - top) over (
              partition by hole_id, rock_type, color, grain_size, alteration, notes order by top
            ) as other_rock_above
            from rock_interval) measured
          group by hole_id, rock_type, color, grain_size, alteration, notes, other_rock_above
          having count(*) > 1;
        delete from rock_interval part using run
          where part.hole_id = run.hole_id and part.top > run.top and part.top < run.bottom;
        update rock_interval part set bottom = run.bottom from run
          where part.hole_id = run.hole_id and part.top = run.top
        """,
    ),
    // If a descriptive field is added, replace this rule with one that compares it too.
    db_rules.always(
      "identical_neighbors_are_joined",
      "hole",
      """
        not exists (
          select 1 from (
            select bottom, rock_type, color, grain_size, alteration, notes
            from rock_interval where hole_id = hole.id
            intersect
            select top, rock_type, color, grain_size, alteration, notes
            from rock_interval where hole_id = hole.id) shared_edge)
        """,
    ),
    db_rules.on_insert("change_begins_pending", "change", "new.status = 'pending'"),
    db_rules.on_update(
      "only_a_senior_decides",
      "change",
      "exists (select 1 from account where id = new.decided_by and role in ('senior', 'admin'))",
    ),
    db_rules.on_update(
      "proposal_is_never_edited",
      "change",
      """
        (new.hole_id, new.request, new.top, new.bottom, new.proposed_by)
          = (old.hole_id, old.request, old.top, old.bottom, old.proposed_by)
        """,
    ),
    db_rules.on_delete("decision_is_never_deleted", "change", "old.status = 'pending'"),
    // now() is when the transaction began, so `decided_at = now()` means that this same transaction
    // made the decision. An approval can't be used again later.
    db.step(
      "index_change_by_decision",
      "create index concurrently if not exists change_by_decision on change (hole_id, decided_at)",
    ),
    db_rules.on_insert(
      "interval_is_added_by_an_approval",
      "rock_interval",
      """
        exists (
          select 1 from change
          where hole_id = new.hole_id and status = 'approved' and decided_at = now()
            and top <= new.bottom and new.top <= bottom)
        """,
    ),
    db_rules.on_delete(
      "interval_is_removed_by_an_approval",
      "rock_interval",
      """
        exists (
          select 1 from change
          where hole_id = old.hole_id and status = 'approved' and decided_at = now()
            and top <= old.bottom and old.top <= bottom)
        """,
    ),
    db_rules.on_update(
      "interval_is_changed_by_an_approval",
      "rock_interval",
      """
        new.hole_id = old.hole_id and exists (
          select 1 from change
          where hole_id = old.hole_id and status = 'approved' and decided_at = now()
            and top <= least(old.bottom, new.bottom) and greatest(old.top, new.top) <= bottom)
        """,
    ),
    db_rules.on_update(
      "sample_is_moved_by_an_approval",
      "sample",
      """
        new.top = old.top or exists (
          select 1 from change
          where hole_id = old.hole_id and status = 'approved' and decided_at = now()
            and request ->> 'kind' = 'shift'
            and top <= least(old.top, new.top) and greatest(old.bottom, new.bottom) <= bottom)
        """,
    ),
    db_rules.on_update(
      "sample_keeps_its_hole_and_number",
      "sample",
      "new.hole_id = old.hole_id and new.number = old.number",
    ),
    // A sample's own `assay` is its current result. Withdrawing that moves it here.
    db.step(
      "create_withdrawn_result",
      """
        create table withdrawn_result (
          id bigserial primary key,
          sample_id bigint not null references sample on update restrict on delete restrict,
          assay jsonb not null,
          reason text not null,
          withdrawn_by bigint not null references account,
          withdrawn_at timestamptz not null default now());
        create index withdrawn_result_by_sample on withdrawn_result (sample_id, id)
        """,
    ),
    db_rules.on_insert(
      "only_a_senior_withdraws",
      "withdrawn_result",
      "exists (select 1 from account where id = new.withdrawn_by and role in ('senior', 'admin'))",
    ),
    db_rules.on_update("withdrawn_result_is_never_altered", "withdrawn_result", "false"),
    db_rules.on_delete("withdrawn_result_is_never_deleted", "withdrawn_result", "false"),
    // Superseded in part: its trigger is still in force, but value_leaves_only_by_withdrawal
    // replaces the function. As one of db_rules, this would read the result of every sample that
    // moves, which adds 3 s to the largest correction.
    db.step(
      "result_leaves_only_by_withdrawal",
      """
        create function require_withdrawal() returns trigger language plpgsql as $$
          declare is_kept boolean;
          begin
            -- Naming the schema keeps a temporary table from standing in for this one.
            execute format(
              'select exists (select 1 from %I.withdrawn_result
                where sample_id = $1 and assay = $2 and withdrawn_at = $3)', tg_table_schema)
              into is_kept using old.id, old.assay, now();
            if new.assay is null and is_kept then return null; end if;
            raise integrity_constraint_violation
              using constraint = tg_name, message = 'a result can only be withdrawn';
          end $$;
        create trigger result_is_never_altered_or_lost after update on sample for each row
          when (old.assay is not null and new.assay is distinct from old.assay)
          execute function require_withdrawal()
        """,
    ),
    db_rules.drop("result_is_never_altered"),
    // This is the function that result_is_never_altered_or_lost runs today. A result may gain
    // metals, and may lose those that the same transaction has copied. An earlier copy won't do,
    // since the value may have been recorded again. An older build can't read a value below
    // detection, and would let a geologist bring back part of a withdrawn result.
    db.step(
      "value_leaves_only_by_withdrawal",
      """
        create or replace function require_withdrawal() returns trigger language plpgsql as $$
          declare
            was jsonb := old.assay -> 'ppm';
            stays jsonb := new.assay -> 'ppm';
            removed jsonb;
            is_kept boolean;
          begin
            if new.assay is null or jsonb_typeof(stays) = 'object' and stays <> '\{}' then
              if stays @> was then return null; end if;
              select jsonb_object_agg(key, value) into removed from jsonb_each(was)
                where stays -> key is null;
              execute format(
                'select exists (select 1 from %I.withdrawn_result
                  where sample_id = $1 and assay = $2 and withdrawn_at = $3)', tg_table_schema)
                into is_kept using old.id, jsonb_build_object('ppm', removed), now();
              if is_kept and coalesce(stays || removed, removed) @> was then return null; end if;
            end if;
            raise integrity_constraint_violation
              using constraint = tg_name, message = 'a value can only be withdrawn';
          end $$
        """,
    ).block_rollback(),
    // `sample_ids` has the samples that a batch added to. A sample's `batches` says which of its
    // current values came from which.
    db.step(
      "create_batch",
      """
        create table batch (
          id bigserial primary key,
          name text not null,
          imported_by bigint not null references account,
          imported_at timestamptz not null default now(),
          added bigint not null,
          unchanged bigint not null,
          unknown_lines bigint[] not null,
          over_range_lines bigint[] not null,
          sample_ids bigint[] not null)
        """,
    ),
    db.step(
      "add_sample_batches",
      "alter table sample add column batches jsonb not null default '\{}'",
    ),
    db.step(
      "index_sample_by_number",
      "create index concurrently if not exists sample_by_number on sample (number, hole_id)",
    ),
    db_rules.on_update("batch_is_never_altered", "batch", "false"),
    db_rules.on_delete("batch_is_never_deleted", "batch", "false"),
    // Otherwise withdrawing a batch could miss one of its values, or take another's. Unlike one of
    // db_rules, this doesn't run for a sample that only moves.
    db.step(
      "value_keeps_its_batch",
      """
        create function require_same_batches() returns trigger language plpgsql as $$
          declare
            was jsonb := old.assay -> 'ppm';
            stays jsonb := new.assay -> 'ppm';
            named_before jsonb := old.batches;
            named_now jsonb := new.batches;
          begin
            if not exists (
              select 1 from jsonb_object_keys(named_before || named_now) metal
              where named_now -> metal is distinct from case
                when stays -> metal is null then null
                when was -> metal is null then named_now -> metal
                else named_before -> metal end)
            then return null; end if;
            raise integrity_constraint_violation
              using constraint = tg_name, message = 'a value comes and goes with its batch';
          end $$;
        create trigger value_keeps_its_batch after update of assay, batches on sample for each row
          execute function require_same_batches()
        """,
    ),
    db.step(
      "add_batch_replaced",
      "alter table batch add column replaced bigint not null default 0",
    ),
    // A removed sample keeps its row, for its withdrawn results, and gives up its number and its
    // depths. An older build would count it in the report.
    db.step(
      "add_sample_removal",
      """
        alter table sample
          add column removed_by bigint references account,
          add column removed_at timestamptz,
          add constraint removal_is_signed check ((removed_by is null) = (removed_at is null)),
          add constraint removed_sample_has_no_value check (removed_at is null or assay is null),
          drop constraint sample_hole_id_number_key,
          drop constraint samples_never_overlap,
          add constraint samples_never_overlap exclude using gist (
            int8range(hole_id, hole_id, '[]') with &&, numrange(top, bottom) with &&)
            where (removed_at is null) deferrable;
        create unique index sample_hole_id_number_key on sample (hole_id, number)
          where removed_at is null
        """,
    ).block_rollback(),
    db_rules.on_update("removed_sample_is_never_altered", "sample", "old.removed_at is null"),
    db_rules.on_update(
      "only_a_senior_removes",
      "sample",
      """
        new.removed_by is null
          or exists (select 1 from account where id = new.removed_by and role in ('senior', 'admin'))
        """,
    ),
    // Until it has looked, the planner supposes that nearly every sample has been removed, and
    // sorts a whole hole for each part of a report. An empty table would only mislead it.
    db.step(
      "analyze_sample_removal",
      "do $$ begin if exists (select 1 from sample) then analyze sample; end if; end $$",
    ),
  ]
}
