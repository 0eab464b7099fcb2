// Works out what a batch would add to each sample, and what's wrong with it, a row at a time.
import ./additions { Addition, Refusal }
import ./sheets { Cell, Code, Column, Problem, SheetRow }

// The samples that a row names. If there's just one, this has an empty addition to it.
pub type Match = no_sample | one(Addition) | several

// `additions` has each sample that a row has named, by its id.
pub type Import {
  pub readonly additions: Map<Int, Addition> = Map(),
  pub readonly unchanged: Int = 0,
  pub readonly unknown_lines: List<Int> = [],
  pub readonly over_range_lines: List<Int> = [],
  pub readonly problems: List<Problem> = [],
}
  claim every id, addition in @additions { addition.sample_id == id }

const max_problems = 100

pub fn Import.empty() -> Import { Import {} }

pub fn Import.add_row(edit self, columns: [Column], row: SheetRow, take found: Match) {
  require row.cells.size == columns.size

  match take found {
    :no_sample => @unknown_lines.push(row.line)
    :several => @refuse(Problem { line: row.line, code: :ambiguous_sample })
    :one(addition) => if @additions.has(addition.sample_id) {
      @refuse(Problem { line: row.line, code: :repeated_sample })
    } else {
      @add_cells(columns, row, addition)
    }
  }
}

fn Import.add_cells(edit self, columns: [Column], row: SheetRow, take addition: Addition) {
  for at, column in columns {
    code: Code = match row.cells[at] {
      :empty | :over_range => continue
      :bad => :bad_value
      :value(value) => match addition.offer(column.metal, value) {
        :added => continue
        :unchanged => {
          @unchanged += 1
          continue
        }
        :refused(refusal) => code_of(refusal)
      }
    }

    @refuse(Problem { line: row.line, code, column: column.name() })
  }

  if row.cells.has(:over_range) { @over_range_lines.push(row.line) }
  @additions[addition.sample_id] = addition
}

fn Import.refuse(edit self, take problem: Problem) {
  if @problems.size < max_problems { @problems.push(problem) }
}

table code_of(refusal: Refusal) -> Code {
  :result_is_final  => :result_is_final
  :result_withdrawn => :result_withdrawn
  :too_many_metals  => :too_many_metals
}
