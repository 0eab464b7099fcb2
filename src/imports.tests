import json
import random
import ./sheets { Sheet }

// Sample 1 has Au 1, and its Cu 2 was withdrawn. Any other number is an empty sample's id.
fn match_of(number: Str) -> Match {
  if number == "X" { return :several }
  id = number.to_int() else return :no_sample
  if id != 1 { return :one(Addition(id, Map(), [])) }
  :one(Addition(1, json.decode<Values>(`{"Au":1}`), [json.decode<Values>(`{"Cu":2}`)]))
}

fn import_of(file: Str) -> Import {
  sheet = Sheet.read(file)
  var planned = Import.empty()
  for row in sheet.rows { planned.add_row(sheet.columns, row, match_of(row.number)) }
  planned
}

fn Import.outline(self) -> List<Text> {
  @problems.map(problem => "{problem.line} {problem.code.name()} {problem.column else "-"}")
}

test "each value goes to its row's sample, and what's skipped is listed once" {
  planned = import_of("sample,Au_ppm,Cu_ppm\n2,<5,\nBLANK,n.a.,>1\n1,1,3\n3,>10,>10\n,,")
  expect json.encode(planned.additions.map((id, addition) => (id, copy addition.added)))
    == `[[2,{"Au":"<5.0000"}],[1,{"Cu":3.0000}],[3,{}]]`
  expect planned.unchanged == 1 and planned.problems == []
  expect planned.unknown_lines == [3, 6] and planned.over_range_lines == [5]
}

test "problems are in file order, and an ambiguous or a repeated row has just one" {
  planned = import_of("Cu_ppm,sample,Au_ppm,U_ppm\n2,1,2,x\nx,X,x,x\n,2,,\nx,2,x,x\n,1,1,")
  expect planned.outline() == [
    "2 result_withdrawn Cu_ppm",
    "2 result_is_final Au_ppm",
    "2 bad_value U_ppm",
    "3 ambiguous_sample -",
    "5 repeated_sample -",
    "6 repeated_sample -",
  ]
}

test "only a row with no match can be a second header, by any cell that could head a metal" {
  for row in [
    "Zn_pct,,", ",Q_ppb,", "1,B,\" Au_ppm\"", "hole,sample,Au_ppb", "sample,hole,Au_ppm",
  ] {
    expect (row, import_of("hole,sample,Au_ppm\n{row}\n,2,x").outline())
      == (row, ["2 bad_header -", "3 bad_value Au_ppm"])
  }

  for row in ["hole, sample ,\"Au_ppm\"", "hole,sample,Au", "STD_ppm,au_ppm,Au_PPM"] {
    expect (row, import_of("hole,sample,Au_ppm\n{row}").unknown_lines) == (row, [2])
  }

  expect import_of("hole,sample,Au_ppm\nZn_pct,2,1\nZn_pct,X,1\n,3,Zn_pct").outline()
    == ["3 ambiguous_sample -", "4 bad_value Au_ppm"]
}

test "only the first 100 problems are kept" {
  rows = List.filled_by(40, i => "{i + 2},x,x,x")
  problems = import_of("sample,Au_ppm,Cu_ppm,U_ppm\n{rows.join("\n")}").outline()
  expect problems.size == 100 and problems[99] == "35 bad_value Au_ppm"
}

// The columns come in any order. Every cell of a metal's is a sample's number too.
fn random_file(edit rng: random.Rng, metal_count: Int, sample_id: Int) -> (List<Text>, Text) {
  var metals: List<Text> = ["Au", "Cu", "U"]
  rng.shuffle(edit metals)
  var names = metals[..metal_count].map(metal => "{metal}_{sheets.Unit.all[rng.below(3)].name}")
  names.insert(rng.below(metal_count + 1), "sample")
  cells = names.map(name => "{if name == "sample" { sample_id } else { 10 + rng.below(80) }}")

  // A spreadsheet may begin its file with a byte order mark.
  mark = ["", "\u{feff}", "\u{feff} "][rng.below(3)]
  (comma, end) = ([",", " , "][rng.below(2)], ["\n", "\r\n"][rng.below(2)])
  (names, "{mark}{names.join(comma)}{end}{cells.join(comma)}{end}")
}

fn Import.values(self) -> List<(Int, Values)> {
  @additions.map((id, addition) => (id, copy addition.added))
}

test "joined files give each sample what they would give it apart, or are refused" {
  var rng = random.new(1)
  for _ in 0..2_000 {
    metal_count = 1 + rng.below(2)
    (first_names, first) = random_file(edit rng, metal_count, 2)
    (second_names, second) = random_file(edit rng, metal_count, 3)
    joined = import_of(first + second)
    if joined.problems.is_empty() {
      expect joined.values() == import_of(first).values() + import_of(second).values()
    } else {
      expect joined.outline() == ["3 bad_header -"] and second_names != first_names
    }
  }
}

// Batches 1, 2 and 3 added the sample's Au, Cu and Zn, and a PUT its Pb. Its Cu 9 was withdrawn.
fn reissue(file: Str, named: [Int]) -> Import {
  sheet = Sheet.read(file)
  addition = Addition(
    1,
    json.decode<Values>(`{"Au":1,"Cu":2,"Zn":3,"Pb":4}`),
    [json.decode<Values>(`{"Cu":9}`)],
    json.decode<Map<Text, Int>>(`{"Au":1,"Cu":2,"Zn":3}`),
    Set.of(named),
  )
  var planned = Import.empty()
  planned.add_row(sheet.columns, sheet.rows[0], :one(addition))
  planned
}

test "a reissue replaces the values that differ, and leaves those that it doesn't give" {
  zinc = each("", ">5")
  planned = reissue("sample,Au_ppm,Cu_pct,Zn_ppm,U_ppm\n1,<1,0.0002,{zinc},7", [1, 2, 3])
  expect json.encode(planned.additions[1].replacements) == `{"Au":"<1.0000"}`
  expect json.encode(planned.additions[1].added) == `{"U":7.0000}`
  expect planned.unchanged == 1 and planned.problems == []
}

test "a reissue can't replace another batch's value or a PUT's, or bring back a barred one" {
  file = "sample,Au_ppm,Cu_ppm,Zn_ppm,Pb_ppm\n1,9,9,9,9"
  expect reissue(file, [1, 2, 4]).outline()
    == ["2 result_withdrawn Cu_ppm", "2 result_is_final Zn_ppm", "2 result_is_final Pb_ppm"]
  expect reissue(file, []).problems.map(problem => problem.code)
    == List.filled(4, Code.refused(:result_is_final))
}

test "a row can't give a metal twice, since a header can't" {
  file = "sample,Au_ppm,Cu_ppm,{each("Au_ppm", "Au_ppb")}\n1,{each(1, 2)},2,3"
  expect reissue(file, [1]) fails Problem { line: 1, code: :bad_header, .. }
}
