import json
import ./assays { Values }
import ./sheets { Sheet }

// Sample 1 has Au 1, and its Cu 2 was withdrawn. Any other number is an empty sample's id.
fn match_of(number: Str) -> Match {
  if number == "X" { return :several }
  id = number.to_int() else return :no_sample
  if id != 1 { return :one(Addition(id, Map(), [])) }
  :one(Addition(1, json.decode<Values>(`{"Au":1}`), [json.decode<Values>(`{"Cu":2}`)]))
}

fn import_of(file: Str) -> Import {
  sheet = Sheet.read(file)
  var planned = Import.empty()
  for row in sheet.rows { planned.add_row(sheet.columns, row, match_of(row.number)) }
  planned
}

fn Import.outline(self) -> List<Text> {
  @problems.map(problem => "{problem.line} {problem.code.name} {problem.column else "-"}")
}

test "each value goes to its row's sample, and what's skipped is listed once" {
  planned = import_of("sample,Au_ppm,Cu_ppm\n2,<5,\nBLANK,n.a.,>1\n1,1,3\n3,>10,>10\n,,")
  expect json.encode(planned.additions.map((id, addition) => (id, copy addition.added)))
    == `[[2,{"Au":"<5.0000"}],[1,{"Cu":3.0000}],[3,{}]]`
  expect planned.unchanged == 1 and planned.problems == []
  expect planned.unknown_lines == [3, 6] and planned.over_range_lines == [5]
}

test "problems are in file order, and an ambiguous or a repeated row has just one" {
  planned = import_of("Cu_ppm,sample,Au_ppm,U_ppm\n2,1,2,x\nx,X,x,x\n,2,,\nx,2,x,x\n,1,1,")
  expect planned.outline() == [
    "2 result_withdrawn Cu_ppm",
    "2 result_is_final Au_ppm",
    "2 bad_value U_ppm",
    "3 ambiguous_sample -",
    "5 repeated_sample -",
    "6 repeated_sample -",
  ]
}

test "only the first 100 problems are kept" {
  rows = List.filled_by(40, i => "{i + 2},x,x,x")
  problems = import_of("sample,Au_ppm,Cu_ppm,U_ppm\n{rows.join("\n")}").outline()
  expect problems.size == 100 and problems[99] == "35 bad_value Au_ppm"
}
