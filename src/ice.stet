// The ice of one bridge, and what walking over it does. The bridge runs from west to east.

pub const max_length = 10
pub const max_width = 6

// From this weight up, a step wears away 2 and not 1.
pub const heavy_weight = 4

pub type Column = Int where 0 <= it < max_length
pub type Row = Int where 0 <= it < max_width
pub type Length = Int where 1 <= it <= max_length
pub type Width = Int where 1 <= it <= max_width
pub type Thickness = u8 where it <= 9  // 0 is open water.
pub type Stride = Int where 1 <= it <= 3
pub type LoadWeight = Int where 1 <= it <= 18
pub type Wear = u8 where 1 <= it <= 2

pub type Bank = west | east

pub fn Bank.opposite(self) -> Bank {
  if self == :west { :east } else { :west }
}

pub data Square { column: Column, row: Row }

Square is Shown {
  fn text(self) -> Text { "{Char(u8(@column) + 'a')}{@row + 1}" }
}

pub fn Square.distance_to(self, other: Square) -> Int {
  (@column - other.column).abs() + (@row - other.row).abs()
}

// What the ice feels of a crossing, whether one traveler makes it or two.
pub data Load { weight: LoadWeight, stride: Stride, has_stove: Bool = false }

pub fn wear_of(weight: LoadWeight) -> Wear {
  if weight >= heavy_weight { 2 } else { 1 }
}

pub type Ice {
  pub readonly length: Length,
  pub readonly width: Width,
  thickness: [[Thickness; max_width]; max_length],
}
  // Squares beyond the bridge's length and width are open water, so nobody can step there.
  claim every square: Square {
    (square.column < @length and square.row < @width) or @thickness[square.column][square.row] == 0
  }

// Reads a map with a line for each row, and a digit or `~` for each square.
pub fn Ice.parse(map: Str) -> Ice? {
  rows = map.lines().map(line => line.words().list())
  width = try Width.of(rows.size)
  length = try Length.of(rows[0].size)
  var ice = Ice { length, width, thickness: [[0; max_width]; max_length] }
  for row, marks in rows {
    if marks.size != length { return none }
    for column, mark in marks {
      number = if mark == "~" { 0 } else { try mark.to_int() }
      ice.thickness[column][row] = try Thickness.of(number)
    }
  }

  ice
}

pub fn Ice.at(self, square: Square) -> Thickness { @thickness[square.column][square.row] }

pub fn Ice.has(self, square: Square) -> Bool { square.column < @length and square.row < @width }

pub fn Ice.distance_to_bank(self, square: Square, bank: Bank) -> Int {
  if bank == :west { square.column + 1 } else { @length - square.column }
}

// The rules of walking, as claims state them. They share no helper with the code but `Ice.at`.

// What a step on one square takes from another, or from itself.
pub spec fn loss(load: Load, step: Square, square: Square) -> Int {
  claim result >= 0

  if square == step {
    return if load.weight >= 4 { 2 } else { 1 }
  }

  is_alongside =
    square.column == step.column and (square.row == step.row - 1 or square.row == step.row + 1)
  if load.has_stove and is_alongside { 1 } else { 0 }
}

// The thickness of a square after these steps. The stove can't melt open water any further.
pub spec fn left_after(ice: Ice, load: Load, steps: [Square], square: Square) -> Int {
  max(ice.at(square) - steps.sum(step => loss(load, step, square)), 0)
}

pub spec fn is_in_stride(load: Load, a: Square, b: Square) -> Bool {
  max(a.column - b.column, b.column - a.column) + max(a.row - b.row, b.row - a.row) <= load.stride
}

pub spec fn is_near_bank(ice: Ice, load: Load, square: Square, bank: Bank) -> Bool {
  match bank {
    :west => square.column - load.stride < 0
    :east => square.column + load.stride >= ice.length
  }
}

// Says that the route goes from bank to bank in the load's stride, whatever the ice on the way.
pub spec fn spans(ice: Ice, load: Load, from: Bank, route: [Square]) -> Bool {
  route.size > 0
    and is_near_bank(ice, load, route[0], from)
    and is_near_bank(ice, load, route[route.size - 1], if from == :west { :east } else { :west })
    and (every i in 1..route.size { is_in_stride(load, route[i - 1], route[i]) })
}

pub spec fn can_walk(ice: Ice, load: Load, from: Bank, route: [Square]) -> Bool {
  spans(ice, load, from, route)
    and (every i in 0..route.size { left_after(ice, load, route[..i], route[i]) >= load.weight })
}

pub spec fn is_same_size(a: Ice, b: Ice) -> Bool { a.length == b.length and a.width == b.width }

pub spec fn is_no_thicker(later: Ice, earlier: Ice) -> Bool {
  is_same_size(later, earlier) and every square: Square { later.at(square) <= earlier.at(square) }
}

pub proof fn squares_settle_ice(a: Ice, b: Ice) {
  require is_same_size(a, b), every square: Square { a.at(square) == b.at(square) }
  claim a == b

  prove every column in 0..max_length {
    every row in 0..max_width { a.thickness[column][row] == b.thickness[column][row] }
  } by {
    square_matches(a, b, Square { column, row })
  }
}

proof fn square_matches(a: Ice, b: Ice, square: Square) {
  require every other: Square { a.at(other) == b.at(other) }
  claim a.thickness[square.column][square.row] == b.thickness[square.column][square.row]
}

// Why a route can't be walked.
pub type Misstep =
  | no_route
  | starts_too_far(Square)
  | too_far(Square, Square)
  | too_thin(Square, Thickness)
  | stops_short(Square)

pub fn Ice.step_on(edit self, load: Load, step: Square) {
  proved require @at(step) >= load.weight
  claim is_same_size(self, old self)
  claim every square: Square {
    @at(square) == max((old self).at(square) - loss(load, step, square), 0)
  }

  edit column = @thickness[step.column]
  column[step.row] -= wear_of(load.weight)
  if not load.has_stove { return }
  if step.row > 0 and column[step.row - 1] > 0 { column[step.row - 1] -= 1 }
  if step.row + 1 < max_width and column[step.row + 1] > 0 { column[step.row + 1] -= 1 }
}

// Returns the ice that's left once the load has gone from one bank to the other by this route.
pub fn Ice.after_walk(self, load: Load, from: Bank, route: [Square]) -> Ice {
  claim succeeds == can_walk(self, load, from, route)
  claim if succeeds {
    every square: Square { result.at(square) == left_after(self, load, route, square) }
  }

  claim if succeeds { is_no_thicker(result, self) }

  first = route.first() else fail Misstep.no_route
  if @distance_to_bank(first, from) > load.stride { fail Misstep.starts_too_far(first) }

  var ice = self
  for i, step in route {
    invariant every square: Square { ice.at(square) == left_after(self, load, route[..i], square) }
    invariant every j in 1..i { is_in_stride(load, route[j - 1], route[j]) }
    invariant every j in 0..i { left_after(self, load, route[..j], route[j]) >= load.weight }

    if i > 0 and route[i - 1].distance_to(step) > load.stride {
      fail Misstep.too_far(route[i - 1], step)
    }

    if ice.at(step) < load.weight { fail Misstep.too_thin(step, ice.at(step)) }
    ice.step_on(load, step)
  }

  last = route[route.size - 1]
  if @distance_to_bank(last, from.opposite()) > load.stride { fail Misstep.stops_short(last) }
  ice
}

// Puts back a square's ice, for a search that asks what would happen if it never wore.
pub fn Ice.restore(edit self, square: Square, earlier: Ice) {
  proved require is_same_size(self, earlier)
  claim is_same_size(self, earlier)
  claim every other: Square {
    @at(other) == if other == square { earlier.at(other) } else { (old self).at(other) }
  }

  @thickness[square.column][square.row] = earlier.at(square)
}

// Reads a name such as "c2".
pub fn Square.parse(name: Str) -> Square? {
  [letter, digit] = name.bytes else return none
  Square { column: try Column.of(Int(letter) - 'a'), row: try Row.of(Int(digit) - '1') }
}
