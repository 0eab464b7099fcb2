import json
import ./assays { Assay }
import ./sketches { sketch, span }

// Each meter of the sketch is a sample, with one of these results.
fn report_of(letters: Str, results: [Str]) -> Report {
  var totals = Totals.empty()
  for at, ppm in results {
    contents = json.decode<Assay>("\{\"ppm\":{ppm}}").ppm
    totals.add_sample(sketch(letters), span(Meters(at), Meters(at + 1)), contents)
  }

  Report.of(totals)
}

test "rock types and metals are in order of name, and undescribed rock is last" {
  lines = report_of(".ba", [`{"U":1}`, `{"Zn":1,"Ag":1,"U":1}`, `{"U":1}`]).rock_types
  expect json.encode(lines.map(line => line.rock_type)) == `["a","b",null]`
  expect lines[1].metals.keys() == ["Ag", "U", "Zn"]
}

test "a half is rounded up, and less than a half down" {
  results = [`{"Au":0.0001,"Cu":0.0001}`, `{"Au":0,"Cu":0}`, `{"Cu":0}`]
  metals = report_of("aaa", results).rock_types[0].metals
  expect metals.get("Au") == MetalLine { assayed_length: 2, average_ppm: 0.0001 }
  expect metals.get("Cu") == MetalLine { assayed_length: 3, average_ppm: 0 }
}

test "a value below detection counts as exactly half its limit, and only the average is rounded" {
  results = [`{"Au":"<0.0001","Cu":"<0.0001","U":"<5"}`, `{"Cu":0,"U":1}`]
  metals = report_of("aa", results).rock_types[0].metals
  expect metals.get("Au") == MetalLine { assayed_length: 1, average_ppm: 0.0001 }
  expect metals.get("Cu") == MetalLine { assayed_length: 2, average_ppm: 0 }
  expect metals.get("U") == MetalLine { assayed_length: 2, average_ppm: 1.75 }
}
