// Reads a laboratory's CSV file. It knows nothing of the samples that the rows name.
import csv
import unicode
import ./assays { Limit, Metal, Ppm, Value }
import ./problems { Code, Problem }

pub const max_rows = 2_000

pub data TooManyRows {}

pub type Unit = ppb | ppm | pct

// One of the header's metals.
pub data Column { metal: Metal, unit: Unit }

pub fn Column.name(self) -> Text { "{@metal}_{@unit.name}" }

fn Column.named(name: Str) -> Column? {
  (symbol, unit) = name.cut('_')
  Column { unit: try Unit.from_name(try unit), metal: try Metal.of(symbol) }
}

// No metal has two columns, even in different units.
pub type Columns = List<Column>
  where every i in 0..it.size {
    every j in 0..i { it[i].metal != it[j].metal }
  }

pub type Cell = empty | value(Value) | over_range | bad

// It has a cell for each of its sheet's columns.
pub data SheetRow {
  line: Int,
  hole: Text?,
  number: Text,
  cells: List<Cell>,
  looks_like_new_header: Bool = false,
}

pub data Sheet { columns: Columns, rows: List<SheetRow> }

// A header with any more than `sample`, `hole` and every possible symbol is a bad one.
const max_columns = 2 + 26 * 27

// Fails with the file's first malformed line or its bad header, as a Problem, or with TooManyRows.
pub fn Sheet.read(file: [u8]) -> Sheet {
  text = csv.repair(as_text(file), ',', csv.Leniency { trim_around_quotes: true })
  var reader = csv.reader(text, ',')
  reader.max_cells = max_columns

  names = next_cells(edit reader, too_wide: :bad_header)
    else fail Problem { line: 1, code: :bad_header }
  header = Header.of(names) else fail Problem { line: reader.line, code: :bad_header }
  var rows = List<SheetRow>()
  while next_cells(edit reader, too_wide: :bad_csv) is some(cells) {
    if rows.size == max_rows { fail TooManyRows {} }
    if cells.size != names.size { fail Problem { line: reader.line, code: :bad_csv } }
    rows.push(header.read_row(reader.line, cells))
  }

  Sheet { columns: header.columns, rows }
}

const byte_order_mark: Str = "\u{feff}"

fn as_text(file: [u8]) -> Str {
  if file.utf8() is some(text) { return text.trim_prefix(byte_order_mark) }
  var line = 1
  for part in file.split('\n') {
    if part.utf8() is none { break }
    line += 1
  }

  fail Problem { line, code: :bad_csv }
}

// Returns the next row that isn't blank, without the spaces around its cells.
fn next_cells(edit reader: csv.Reader, too_wide: Code) -> List<Text>? {
  loop {
    has_row = reader.next() catch e {
      fail Problem {
        line: e.line,
        code: if e.kind is :too_many_cells { too_wide } else { :bad_csv },
      }
    }

    if not has_row { return none }
    cells = reader.row.map(cell => Text(unicode.trim(cell)))
    if cells != [""] { return cells }
  }
}

// Where each column is in a row. `metals_at` has a position for each of `columns`.
data Header {
  names: List<Text>,
  sample_at: Int,
  hole_at: Int?,
  columns: Columns,
  metals_at: List<Int>,
}

fn Header.of(names: [Text]) -> Header? {
  var columns = List<Column>(), metals_at = List<Int>()
  for at, name in names {
    if name == "sample" or name == "hole" { continue }
    columns.push(try Column.named(name))
    metals_at.push(at)
  }

  if columns.is_empty() or Set.of(names).size < names.size { return none }
  Header {
    names,
    sample_at: try names.find("sample"),
    hole_at: names.find("hole"),
    columns: try Columns.of(columns),
    metals_at,
  }
}

fn Header.read_row(self, line: Int, cells: [Text]) -> SheetRow {
  SheetRow {
    line,
    hole: if @hole_at is some(at) and not cells[at].is_empty() { cells[at] } else { none },
    number: cells[@sample_at],
    cells: List.filled_by(@columns.size, i => Cell.read(cells[@metals_at[i]], @columns[i].unit)),
    looks_like_new_header: looks_like_new_header(cells, @names),
  }
}

// Where two files have been joined, the second's header is a row, and may keep its byte order mark.
fn looks_like_new_header(cells: [Text], first_header: [Text]) -> Bool {
  names = cells.map(cell => Text(unicode.trim(cell.trim_prefix(byte_order_mark))))
  names != first_header and names.any(name => Column.named(name) is not none)
}

fn Cell.read(text: Str, unit: Unit) -> Cell {
  if text.is_empty() { return :empty }
  if text.strip_prefix(">") is some(limit) {
    return if unit.to_ppm(unicode.trim(limit)) is some(ppm) and Limit.of(ppm) is not none {
      :over_range
    } else {
      :bad
    }
  }

  :value(Value.read(text, number => unit.to_ppm(unicode.trim(number))) else return :bad)
}

// The last place of each of these is 0.0001 ppm, so converting rounds nothing.
type Ppb = Decimal(1)
type Percent = Decimal(8)

fn Unit.to_ppm(self, number: Str) -> Ppm? {
  match self {
    :ppb => Ppm.units((try Ppb.read(number)).units)
    :ppm => Ppm.read(number)
    :pct => Ppm.units((try Percent.read(number)).units)
  }
}
