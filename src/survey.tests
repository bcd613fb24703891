import tasks

const header = "distance_m,ground_m,trees_m\n"

test "columns are found by name, however a spreadsheet wrote them" {
  text = "\u{feff}Name, Trees_m,ground_m,distance_m\r\n"
    + "\"नाङ्गी, school\",0,2260.5,0\r\n\r\n,12, -3.00049 ,1e3\r\n"
  expect parse(text).points == [
    Point { distance: 0, ground: 2_260_500, trees: 0, name: "नाङ्गी, school" },
    Point { distance: 1_000_000, ground: -3000, trees: 12_000 },
  ]
}

test "a header with a missing or an unknown column is refused" {
  text = each("", "distance_m,ground_m\n", "0,1,2\n", "distance_m,ground_m,trees_m,roofs_m\n")
  expect parse(text) fails Mistake { line: 1, problem: :bad_header }
}

test "a cell that isn't a number in range is refused" {
  cell = each("", "tall", "nan", "inf", "1e99", "-1000.001", "500000.001", "12 m")
  start = "{header}0,0,0\n"
  expect parse("{start}{cell},0,0") fails Mistake { line: 3, problem: :bad_distance }
  expect parse("{start}5,{cell},0") fails Mistake { line: 3, problem: :bad_ground }
  expect parse("{start}5,0,{cell}") fails Mistake { line: 3, problem: :bad_trees }
}

expect parse("{header}0,0,0\n5,0,-1") fails Mistake { line: 3, problem: :bad_trees }
expect parse("{header}5,0,0\n9,0,0") fails Mistake { line: 2, problem: :not_from_zero }
expect parse("{header}0,0,0\n9,0,0\n8,0,0") fails Mistake { line: 4, problem: :out_of_order }
expect parse("{header}0,0,0\n9,0,0\n9,5,0") fails Mistake { line: 4, problem: :out_of_order }
expect parse("{header}0,0,0") fails Mistake { line: 2, problem: :too_few_points }
expect parse("{header}0,0,0\n9,0") fails csv.ParseError { line: 3, kind: :wrong_cell_count }

test "the first byte that isn't UTF-8 is refused with its line" {
  (start, line) = each(("", 1), ("a\n", 2), ("a\r\nनाङ्गी\r\nb", 3), ("a\n\n\"b\nc", 4))
  rest = each("", "\n", "b\nc\n")
  bad: u8 = each(0x80, 0xe9, 0xff)
  expect decode(concat([start, [bad], rest])) fails Mistake { line, problem: :not_utf8 }
  expect decode(concat([start, [bad], rest, [0xff]])) fails Mistake { line, problem: :not_utf8 }
  expect decode(start + rest) == start + rest
}

const named_header = "distance_m,ground_m,trees_m,name\n"

test "ditto marks can't hide a ridge inside a name" {
  expect parse("{named_header}0,0,0,Wood\n50,0,0,\"\n100,90,0,\"\n200,0,0,") fails Mistake {
    line: 3,
    problem: :broken_name,
  }

  expect parse("name,{header}Wood,0,0,0\n\",50,90,0\n\",100,0,0\n,200,0,0") fails Mistake {
    line: 3,
    problem: :broken_name,
  }
}

test "ditto marks can't hide a row that lacks its last comma, or follows a lone CR" {
  hidden = each("\n100,90,0 ", "\r100,90,0,")
  expect parse("{named_header}0,0,0,Wood\n50,0,0,\"{hidden}\"\n200,0,0,") fails Mistake {
    line: 3,
    problem: :broken_name,
  }
}

// These two rows would make one point, at 50 m and with the name "0".
test "stray quotes can't hide a row inside a number" {
  expect parse("{named_header}0,200,0,\n50,\"\n100\",290,0\n150,200,0,") fails Mistake {
    line: 3,
    problem: :bad_ground,
  }
}

test "a name may have commas" {
  name = each("School, ward 4, Nangi, Myagdi", "100,90,0,")
  expect parse("{named_header}0,0,0,\"{name}\"\n9,0,0,").site_a().name == name
}

test "a line break anywhere in a name is refused" {
  name = each("", "School,Nangi, Myagdi")
  ending = each("\n", "\r\n", "\r")
  for at in 0..=name.size {
    text = "{named_header}0,0,0,\"{name[..at]}{ending}{name[at..]}\"\n9,0,0,"
    expect parse(text) fails Mistake { line: 2, problem: :broken_name }
  }
}

fn row_with(numbers: Str, name: Str?, name_column: Int) -> Text {
  var cells = numbers.split(',').map(cell => Text(cell))
  if name is some(cell) { cells.insert(name_column, cell) }
  cells.join(",")
}

test "wherever two stray quotes fall, the survey is refused or keeps every point" {
  name_column = each(0..4)
  ending = each("\n", "\r\n", "\r")
  middle_name: Str? = each("", none)  // A row with no name may have lost that cell altogether.
  rows: List<Text> = [
    row_with("0,1,2", "a", name_column),
    row_with("3,4,5", middle_name, name_column),
    row_with("6,7,8", "b", name_column),
  ]
  (above, below) = each((ending, "\n"), ("\n", ending))
  text = "{row_with(header.trim(), "name", name_column)}\n{rows[0]}{above}{rows[1]}{below}{rows[2]}"
  for first in 0..=text.size {
    for second in first..=text.size {
      var damaged = copy text
      damaged.insert(second, "\"")
      damaged.insert(first, "\"")
      path = parse(damaged) catch _ { continue }
      expect path.points.map(point => (point.distance, point.ground, point.trees))
        == [(0, 1000, 2000), (3000, 4000, 5000), (6000, 7000, 8000)]
    }
  }
}

// Each row that's left if any of these cells are lost, but not all.
fn remnants(row: Str) -> List<Text> {
  var rows = List<Text>()
  for cell in row.split(',') {
    rows.append(rows.map(start => "{start},{cell}") + [Text(cell)])
  }

  rows
}

fn with_a_quote(row: Str) -> List<Text> {
  List.filled_by(row.size + 1, at => "{row[..at]}\"{row[at..]}")
}

test "whatever cells two rows have lost, every row is a point or the survey is refused" {
  name_column = each(0..4)
  ending = each("\n", "\r\n", "\r")
  start = "{row_with(header.trim(), "name", name_column)}\n{row_with("0,0,0", "a", name_column)}"
  end = row_with("99,0,0", "b", name_column)
  uppers = remnants(row_with("3,4,5", "", name_column)).filter(row => not row.is_empty())
  lowers = remnants(row_with("6,7,8", "", name_column)).filter(row => not row.is_empty())
  for upper in uppers + uppers.flat_map(with_a_quote) {
    for lower in lowers + lowers.flat_map(with_a_quote) {
      path = parse("{start}\n{upper}{ending}{lower}\n{end}") catch _ { continue }
      expect path.points.map(point => point.distance) == [0, 3000, 6000, 99_000]
    }
  }
}

test "a mistake's line counts blank lines" {
  start = "\r\n{named_header}0,0,0,\"Tallo Gaun\"\r\n\r\n\n5,0,0,\n"
  (row, problem) = each(
    (",,,", Problem.bad_distance),
    ("6,x,0,", Problem.bad_ground),
    ("6,0,,", Problem.bad_trees),
    ("6,0,0,\"Mathlo\nGaun\"", Problem.broken_name),
    ("5.0004,0,0,", Problem.out_of_order),
  )
  expect parse("{start}{row}\n9,0,0,") fails Mistake { line: 7, problem }
}

test "every length is read back to the millimetre" (
  distance: Distance,
  ground: Elevation,
  trees: TreeHeight,
) {
  row = "{Metres.units(distance)},{Metres.units(ground)},{Metres.units(trees)}"
  if distance == 0 {
    expect parse("{header}{row}\n1,0,0").site_a() == Point { distance, ground, trees }
  } else {
    expect parse("{header}0,0,0\n{row}").site_b() == Point { distance, ground, trees }
  }
}

expect parse("{header}0,0,0\n4.9996,-2.0006,7.0004").site_b()
  == Point { distance: 5000, ground: -2001, trees: 7000 }

test "a damaged survey doesn't crash or hang the reader" (position: u16, new_byte: u8?) {
  var input = copy "distance_m,ground_m,trees_m,name\n0,1.5,0,\"a, b\"\n90,-2,12,\n".bytes
  index = Int(position) % input.size
  if new_byte is some(byte) { input[index] = byte } else { input.truncate(index) }
  _ = tasks.isolated(
    limits: tasks.Limits { cpu: :total(1s), memory: 1 << 28 },
    () => parse(input.utf8_lossy()).points.size catch _ { 0 },
  )
}

test "a gap is long only if it's over the limit, even at either end" {
  path = parse("{header}0,0,0\n200.001,0,0\n400.001,0,0\n900,0,0")
  expect path.long_gaps(200_000)
    == [Gap { from: 0, to: 200_001 }, Gap { from: 400_001, to: 900_000 }]
  expect path.long_gaps(499_999).is_empty()
}

const relay_header = "distance_m,ground_m,trees_m, Relay\n"

test "only a no bars a relay, in any case and with any spaces around it" {
  path =
    parse("{relay_header}0,0,0,no\n1,0,0, No \n2,0,0,\n3,0,0, \n4,0,0,YES\n5,0,0,\"\tnO\u{a0}\"")
  expect path.points.map(point => point.allows_relay) == [false, false, true, true, true, false]
  expect parse("{header}0,0,0\n1,0,0").points.all(point => point.allows_relay)
}

test "any other relay cell is refused, even at a site" {
  cell = each("maybe", "n", "0", "no no", "\"no\n\"", "\"\r\"", "\"\n5,90,0,\"")
  expect parse("{relay_header}0,0,0,{cell}\n9,0,0,") fails Mistake { line: 2, problem: :bad_relay }
  text = "{relay_header}0,0,0,\n4,0,0,{cell}\n9,0,0,"
  expect parse(text) fails Mistake { line: 3, problem: :bad_relay }
}

const roof_header = "distance_m,ground_m,trees_m, Roof_m\n"

test "a roof is read like the other lengths, and a blank is none" {
  (cell, roof) =
    each(("", 0), (" \u{a0}", 0), ("0", 0), (" 2.50 ", 2500), ("7.0006", 7001), ("1e2", 100_000))
  expect parse("{roof_header}0,5,9,{cell}\n9,0,0,").site_a()
    == Point { distance: 0, ground: 5000, trees: 9000, roof }
}

test "any other roof cell is refused" {
  cell =
    each("-0.001", "100.001", "flat", "6 m", "nan", "1e99", "\"6\n\"", "\"\r\"", "\"\n5,90,0,\"")
  text = "{roof_header}0,0,0,\n4,0,0,{cell}\n9,0,0,"
  expect parse(text) fails Mistake { line: 3, problem: :bad_roof }
}
