// The ground and the trees along a path, and how they're read from a CSV file.
// Every length in this program is a whole number of millimetres, unless its name says otherwise.
import csv
import unicode

// These ranges are wider than any hop on earth. They keep the clearance arithmetic exact.
pub type Distance = Int where 0 <= it <= 500_000_000
pub type Elevation = Int where -1_000_000 <= it <= 9_000_000
pub type TreeHeight = Int where 0 <= it <= 1_000_000
pub type RoofHeight = Int where 0 <= it <= 100_000

pub data Point {
  distance: Distance,    // from the first site, on the map
  ground: Elevation,     // above sea level
  trees: TreeHeight,     // above the ground
  roof: RoofHeight = 0,  // above the ground, or 0 if there's no building
  name: Text = "",
  allows_relay: Bool = true,
}

pub fn Point.treetop(self) -> Int { @ground + @trees }

// What a mast here stands on: the roof, or else the ground.
pub fn Point.footing(self) -> Int { @ground + @roof }

// What a beam has to clear. A building is in the way whether or not a mast stands on it.
pub fn Point.top(self) -> Int { @ground + max(@trees, @roof) }

pub fn Point.trees_above_footing(self) -> Int { max(@trees - @roof, 0) }

// The masts stand on the first point, site A, and on the last, site B.
pub type Survey { pub readonly points: List<Point> }
  claim @points.size >= 2 and @points[0].distance == 0
  claim every i in 0..@points.size {
    every j in 0..i { @points[j].distance < @points[i].distance }
  }

pub fn Survey.site_a(self) -> read Point { @points[0] }
pub fn Survey.site_b(self) -> read Point { @points[@points.size - 1] }
pub fn Survey.length(self) -> Distance { @site_b().distance }
pub fn Survey.has_roofs(self) -> Bool { @points.any(point => point.roof > 0) }
pub fn Survey.is_site(self, index: Size) -> Bool { index == 0 or index == @points.size - 1 }

// A `no` bars only a relay, and not the mast at a site.
pub fn Survey.allows_mast(self, index: Size) -> Bool {
  @is_site(index) or @points[index].allows_relay
}

// The points from index `first` to index `last`, as a survey of their own.
pub fn Survey.stretch(self, first: Size, last: Size) -> Survey {
  require first < last < @points.size
  claim is_stretch(result, self, first, last)

  start = @points[first].distance
  Survey {
    points: @points[first..last + 1].map(point => Point {
      ..point,
      distance: point.distance - start,
    }),
  }
}

pub spec fn is_stretch(part: Survey, path: Survey, first: Int, last: Int) -> Bool {
  0 <= first < last < path.points.size
    and part.points.size == last - first + 1
    and every i, point in part.points {
      original = path.points[first + i]
      point.distance == original.distance - path.points[first].distance
        and point.ground == original.ground
        and point.trees == original.trees
        and point.roof == original.roof
    }
}

const nearby_percent = 2

// Whether two points are so close that they'd share a name on a map of the whole path.
pub fn Survey.are_nearby(self, first: Size, second: Size) -> Bool {
  apart = (@points[second].distance - @points[first].distance).abs()
  apart * 100 <= @length() * nearby_percent
}

pub table Problem | message: Str {
  not_utf8        | "this isn't UTF-8 text, so save the survey as CSV UTF-8"
  bad_header      | "the columns must be distance_m, ground_m, trees_m and, if you like, name, relay and roof_m"
  bad_distance    | "distance_m must be a number from 0 to 500000"
  bad_ground      | "ground_m must be a number from -1000 to 9000"
  bad_trees       | "trees_m must be a number from 0 to 1000 (write 0 where there are none)"
  bad_roof        | "roof_m must be blank or a number from 0 to 100"
  bad_relay       | "relay must be yes, no or blank"
  broken_name     | "a name must be on one line, so look for a stray quote or a line break"
  not_from_zero   | "the first row is where mast A stands, so its distance_m must be 0"
  out_of_order    | "distance_m must be greater than in the row above"
  too_few_points  | "a survey needs at least a row for each of the two sites"
}

pub data Mistake { line: Int, problem: Problem }

pub type Metres = Decimal(3)

const required_columns: List<Text> = ["distance_m", "ground_m", "trees_m"]
const optional_columns: List<Text> = ["name", "relay", "roof_m"]

// An unknown column is refused, since it may hold heights that the plan would leave out.
fn is_valid_header(names: [Text]) -> Bool {
  required_columns.all(column => names.has(column))
    and names.all(name => required_columns.has(name) or optional_columns.has(name))
}

const line_breaks = ascii_set("\r\n")

// Stray quotes on two rows, such as ditto marks, make one valid cell of all that's between them,
// which would lose a point. Nothing tells that from a cell on two lines, so both are refused.
fn has_line_break(cell: Str) -> Bool { cell.find_in(line_breaks) is not none }

// Reads metres to the nearest millimetre, since mapping programs write many more decimals.
fn read_length(reader: csv.Reader, column: Str, mistake: Mistake) -> Int {
  cell = reader.get(column) else panic("the header was checked")
  if has_line_break(cell) { fail mistake }
  number = cell.trim().to_float() else fail mistake
  metres = Metres.from_float(number, :half_even) else fail mistake
  metres.units
}

fn read_roof(reader: csv.Reader) -> RoofHeight {
  cell = reader.get("roof_m") else return 0
  mistake = Mistake { line: reader.line, problem: :bad_roof }
  if has_line_break(cell) { fail mistake }
  if unicode.trim(cell).is_empty() { return 0 }
  RoofHeight.of(read_length(reader, "roof_m", mistake)) else fail mistake
}

fn read_relay(reader: csv.Reader) -> Bool {
  cell = reader.get("relay") else ""
  mistake = Mistake { line: reader.line, problem: :bad_relay }
  if has_line_break(cell) { fail mistake }
  match unicode.trim(cell).lower_ascii() {
    "yes" | "" => true
    "no" => false
    else => fail mistake
  }
}

fn read_point(reader: csv.Reader) -> Point {
  name = reader.get("name") else ""
  if has_line_break(name) { fail Mistake { line: reader.line, problem: :broken_name } }

  bad_distance = Mistake { line: reader.line, problem: :bad_distance }
  bad_ground = Mistake { line: reader.line, problem: :bad_ground }
  bad_trees = Mistake { line: reader.line, problem: :bad_trees }
  Point {
    distance: Distance.of(read_length(reader, "distance_m", bad_distance)) else fail bad_distance,
    ground: Elevation.of(read_length(reader, "ground_m", bad_ground)) else fail bad_ground,
    trees: TreeHeight.of(read_length(reader, "trees_m", bad_trees)) else fail bad_trees,
    roof: read_roof(reader),
    name: unicode.trim(name),
    allows_relay: read_relay(reader),
  }
}

// A file's contents as text. A refusal names the line of the first byte that isn't UTF-8.
pub fn decode(contents: [u8]) -> Str {
  contents.utf8() else {
    offset = contents.find_invalid_utf8() else panic("some byte isn't UTF-8")
    fail Mistake { line: 1 + contents[..offset].count(byte => byte == '\n'), problem: :not_utf8 }
  }
}

// The cells of each row under the header.
spec fn rows_of(text: [u8]) -> List<List<List<u8>>> {
  csv.table_of(csv.after_records(csv.without_bom(text, true), ',', false, 1), ',')
}

spec fn is_one_line(row: [List<u8>]) -> Bool {
  every cell in row { not cell.has('\n') and not cell.has('\r') }
}

// Fails with a Mistake, or with a csv.ParseError if the text isn't CSV.
pub fn parse(text: Str) -> Survey {
  // No row is skipped, and none hides inside another.
  claim if succeeds { result.points.size == rows_of(text).size }
  claim if succeeds {
    every row in rows_of(text) { is_one_line(row) }
  }

  var reader = csv.named_reader(text, ',')
  reader.rename_columns(name => name.trim().lower_ascii())
  if not is_valid_header(reader.names) { fail Mistake { line: reader.line, problem: :bad_header } }

  var points = List<Point>()
  while reader.next() {
    invariant not reader.is_exact() and reader.separator_byte() == ','
    invariant is_valid_header(reader.names) and csv.are_nonempty_names_unique(reader.names)
    invariant rows_of(text)[points.size..] == csv.table_of(reader.remaining(), ',')
    invariant every i in 0..points.size { is_one_line(rows_of(text)[i]) }

    point = read_point(reader)
    if points.last() is some(previous) {
      if point.distance <= previous.distance {
        fail Mistake { line: reader.line, problem: :out_of_order }
      }
    } else if point.distance != 0 {
      fail Mistake { line: reader.line, problem: :not_from_zero }
    }

    points.push(point)
  }

  if points.size < 2 { fail Mistake { line: reader.line, problem: :too_few_points } }
  Survey { points }
}

// A stretch between two neighbouring points.
pub data Gap { from: Distance, to: Distance }

// The stretches that are longer than `max_gap`, in order.
pub fn Survey.long_gaps(self, max_gap: Distance) -> List<Gap> {
  claim result.is_empty() == is_dense(self, max_gap)
  claim are_long_gaps(self, max_gap, result)

  var gaps = List<Gap>()
  for i in 1..@points.size {
    gap = Gap { from: @points[i - 1].distance, to: @points[i].distance }
    if gap.to - gap.from > max_gap { gaps.push(gap) }
  }

  gaps
}

pub spec fn is_dense(path: Survey, max_gap: Int) -> Bool {
  every i in 1..path.points.size {
    path.points[i].distance - path.points[i - 1].distance <= max_gap
  }
}

// The gap runs from one surveyed point to the next.
pub spec fn is_unsurveyed(path: Survey, gap: Gap) -> Bool {
  any i in 1..path.points.size {
    gap.from == path.points[i - 1].distance and gap.to == path.points[i].distance
  }
}

// The list has every long gap, and nothing else.
pub spec fn are_long_gaps(path: Survey, max_gap: Int, gaps: [Gap]) -> Bool {
  (every gap in gaps { is_unsurveyed(path, gap) and gap.to - gap.from > max_gap })
    and every i in 1..path.points.size {
      gap = Gap { from: path.points[i - 1].distance, to: path.points[i].distance }
      if gap.to - gap.from > max_gap { gaps.has(gap) }
    }
}
