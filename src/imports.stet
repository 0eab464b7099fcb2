// Works out what a batch would add or replace in each sample, and what's wrong, a row at a time.
import ./additions { Addition }
import ./assays { Values }
import ./problems { Code, Problem }
import ./sheets { Cell, Column, Columns, SheetRow }

// The samples that a row names. If there's just one, this has an empty addition to it.
pub type Match = no_sample | one(Addition) | several

// `additions` has each sample that a row has named, by its id.
pub type Import {
  pub readonly additions: Map<Int, Addition> = Map(),
  pub readonly unchanged: Int = 0,
  pub readonly unknown_lines: List<Int> = [],
  pub readonly over_range_lines: List<Int> = [],
  pub readonly problems: List<Problem> = [],
}
  claim every id, addition in @additions { addition.sample_id == id }

const max_problems = 100

pub fn Import.empty() -> Import { Import {} }

pub fn Import.add_row(edit self, columns: Columns, row: SheetRow, take found: Match) {
  require row.cells.size == columns.size
  proved require if found is :one(addition) { addition.is_empty() }

  // A row changes nothing for a sample that it doesn't name, or that an earlier row named.
  spec named = new_sample(old found, old @additions)
  claim every id: Int {
    id == named or identical(@additions.get(id), (old @additions).get(id))
  }

  // Its own sample gains nothing but the row's values, and all of them unless the file is refused.
  claim if named is some(id) and (old found) is :one(before) {
    @additions.get(id) is some(after)
      and gains_only(before, after, columns, row.cells)
      and (not @problems.is_empty() or has_all(after, columns, row.cells))
  }

  // A file that's refused stays so, and a row that may be another file's header is never skipped.
  claim if @problems.is_empty() {
    (old @problems).is_empty()
      and (named is not none or ((old found) is :no_sample and not row.looks_like_new_header))
  }

  match take found {
    :no_sample if row.looks_like_new_header =>
      @refuse(Problem { line: row.line, code: :bad_header })
    :no_sample => @unknown_lines.push(row.line)
    :several => @refuse(Problem { line: row.line, code: :ambiguous_sample })
    :one(addition) => if @additions.has(addition.sample_id) {
      @refuse(Problem { line: row.line, code: :repeated_sample })
    } else {
      @add_cells(columns, row, addition)
    }
  }
}

spec fn new_sample(found: Match, earlier: Map<Int, Addition>) -> Int? {
  if found is :one(addition) and not earlier.has(addition.sample_id) {
    addition.sample_id
  } else {
    none
  }
}

spec fn gains_only(before: Addition, after: Addition, columns: [Column], cells: [Cell]) -> Bool {
  identical(after.current, before.current)
    and identical(after.barred, before.barred)
    and identical(after.replaceable, before.replaceable)
    and differs_only_by(before.added, after.added, columns, cells)
    and differs_only_by(before.replacements, after.replacements, columns, cells)
}

spec fn differs_only_by(before: Values, after: Values, columns: [Column], cells: [Cell]) -> Bool {
  every metal: Text {
    after.get(metal) == before.get(metal) or any at in 0..min(columns.size, cells.size) {
      columns[at].metal == metal and cells[at] is :value(value) and after.get(metal) == value
    }
  }
}

spec fn has_all(after: Addition, columns: [Column], cells: [Cell]) -> Bool {
  every at in 0..min(columns.size, cells.size) {
    match cells[at] {
      :empty | :over_range => true
      :bad => false
      :value(value) => after.final_value(columns[at].metal) == value
    }
  }
}

fn Import.add_cells(edit self, columns: Columns, row: SheetRow, take addition: Addition) {
  proved require addition.is_empty()

  for at, column in columns {
    invariant gains_only(old addition, addition, columns[..at], row.cells)
    invariant if @problems.is_empty() {
      (old @problems).is_empty() and has_all(addition, columns[..at], row.cells)
    }

    code: Code = match row.cells[at] {
      :empty | :over_range => continue
      :bad => :bad_value
      :value(value) => match addition.offer(column.metal, value) {
        :added | :replaced => continue
        :unchanged => {
          @unchanged += 1
          continue
        }
        :refused(refusal) => :refused(refusal)
      }
    }

    @refuse(Problem { line: row.line, code, column: column.name() })
  }

  if row.cells.has(:over_range) { @over_range_lines.push(row.line) }
  @additions[addition.sample_id] = addition
}

fn Import.refuse(edit self, take problem: Problem) {
  if @problems.size < max_problems { @problems.push(problem) }
}
