import ./assays { Content }

fn problem_in(file: [u8]) -> (Int, Code)? {
  _ = Sheet.read(file) catch Problem(problem) { return (problem.line, problem.code) }
  none
}

test "columns come in any order, and quotes, spaces, CRLF and blank lines change nothing" {
  file = "\u{feff}\r\n \"Cu_pct\" , sample,hole ,Au_ppb\r\n \t\r\n0.03,\"A,\r\n1\",, <5 \r\n\r\n>1, \" B1\",DH-2,"
  sheet = Sheet.read(file)
  expect sheet.columns.map(column => column.name()) == ["Cu_pct", "Au_ppb"]
  expect sheet.rows == [
    SheetRow {
      line: 4,
      hole: none,
      number: "A,\r\n1",
      cells: [:value(:measured(300)), :value(:below(0.005))],
    },
    SheetRow { line: 7, hole: "DH-2", number: "B1", cells: [:over_range, :empty] },
  ]
}

test "a header has a sample, perhaps a hole, and metals with units, each once" {
  for header in [
    "",
    "sample",
    "sample,hole",
    "hole,Au_ppm",
    "sample,Au",
    "sample,Au_ppm,",
    "sample,Au_ppm,Au_ppb",
    "sample,Au_ppm,Au_ppm",
    "sample,sample,Au_ppm",
    "sample,hole,Au_ppm,hole",
    "Sample,Au_ppm",
    "sample,au_ppm",
    "sample,Au_PPM",
    "sample,Au_ppm_x",
    "sample,Au_ppm,weight",
    "sample;Au_ppm",
  ] {
    expect (header, problem_in("{header}\n")) == (header, some((1, Code.bad_header)))
  }

  expect problem_in("sample,Au_ppm{",".repeat(1_000)}") == (1, Code.bad_header)
  expect problem_in("\n \nsample\nA1,1,2") == (3, Code.bad_header)
  expect problem_in("sample,U_pct") is none
}

test "malformed CSV is reported at its line" {
  for row in ["A1", "A1,1,2", "A1,1,", "\"A1,1", "\"A\"1,1", "A\"1,1", "A1\r,1"] {
    expect (row, problem_in("sample,Au_ppm\nA2,x\n\n{row}\nA3,1\n"))
      == (row, some((4, Code.bad_csv)))
  }

  expect problem_in("sample,Au_ppm\n{",".repeat(1_000)}") == (2, Code.bad_csv)
  expect problem_in(concat(["sample,Au_ppm\né,1\n", [0xE9], ",1\nA1,1"])) == (3, Code.bad_csv)
}

test "a file can have 2,000 rows, besides its header and blank lines" {
  file = "sample,Au_ppm\n{"A1,1\n\n \n".repeat(2_000)}"
  expect Sheet.read(file).rows.size == 2_000
  expect Sheet.read("{file},") fails TooManyRows {}
}

test "a cell is converted exactly, and then has to meet the limits" {
  expect Cell.read("0.1", :ppb) == :value(:measured(0.0001))
  expect Cell.read("5E-03", :ppm) == :value(:measured(0.005))
  expect Cell.read("0", :ppm) == :value(:measured(0))
  expect Cell.read("<100.000000000", :pct) == :value(:below(1_000_000))
  expect Cell.read(">100", :pct) == :over_range
  for text in [
    "0.05", "-5", "<0", ">0", ">-1", ">0.05", "<", ">", "<<5", "><5", "1,5", "n.a.", "NaN",
    "1e99",
  ] {
    expect (text, Cell.read(text, :ppb)) == (text, Cell.bad)
  }

  for text in ["100.00000001", "<101", ">101", "0.000000001"] {
    expect (text, Cell.read(text, :pct)) == (text, Cell.bad)
  }
}

test "spaces after < or > are ignored, and those inside a number aren't" {
  spaces = each(" ", "   ", "\t", "\u{a0}")
  expect Cell.read("<{spaces}5", :ppb) == :value(:below(0.005))
  expect Cell.read(">{spaces}10000", :ppb) == :over_range
  for text in ["<{spaces}0", ">{spaces}0", "<{spaces}<5", ">{spaces}10{spaces}000", "1{spaces}0"] {
    expect (text, Cell.read(text, :ppb)) == (text, Cell.bad)
  }
}

test "every content is the same in each unit" (content: Content) {
  for (unit, number) in [
    (Unit.ppm, "{content}"),
    (Unit.ppb, "{content}e3"),
    (Unit.pct, "{content}e-4"),
  ] {
    expect Cell.read(number, unit) == :value(:measured(content))
  }
}

test "any rows are read or refused" (rows: List<u8>) {
  sheet = Sheet.read(concat(["hole,sample,Au_ppb\n", rows])) catch Problem(problem) {
    expect problem.code is :bad_csv and problem.line > 1
    return
  }

  expect sheet.rows.all(row => row.cells.size == 1)
}
