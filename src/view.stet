// Draws a game as lines of text.
import printf
import unicode
import ./game { Game }
import ./ice { Ice, Load, Row, Square, loss, wear_of }
import ./party { Party, Traveler }

// How a square stands out on the map.
table Mark | open: Str | close: Str | meaning: Str {
  plain    | " "       | " "        | ""
  stepped  | "("       | ")"        | "(n) just stepped on"
  melted   | " "       | "'"        | "n' just melted"
  weak     | "["       | "]"        | "[n] bottleneck"
}

// Keeps text from a file from moving the cursor or redrawing the screen.
pub fn printable(text: Str) -> Text {
  text.split('\t').map(part => printf.replace_control_chars(part)).join("\t")
}

fn mark_of(game: Game, weak: [Square], square: Square) -> Mark {
  if weak.has(square) { return :weak }
  turn = game.turns.last() else return :plain
  if turn.move.route.has(square) { return :stepped }
  if game.position.ice.at(square) < turn.before.ice.at(square) { :melted } else { :plain }
}

fn cell(ice: Ice, square: Square, mark: Mark) -> Text {
  thickness = ice.at(square)
  if thickness == 0 { "{mark.open}~{mark.close}" } else { "{mark.open}{thickness}{mark.close}" }
}

// The three characters that stand for a square, as claims state them.
spec fn drawn(game: Game, weak: [Square], square: Square) -> [u8] {
  thickness = game.position.ice.at(square)
  figure: u8 = if thickness == 0 { '~' } else { '0' + thickness }
  if weak.has(square) { return ['[', figure, ']'] }
  turn = game.turns.last() else return [' ', figure, ' ']
  if turn.move.route.has(square) { return ['(', figure, ')'] }
  [' ', figure, if thickness < turn.before.ice.at(square) { '\'' } else { ' ' }]
}

// Says that the lines begin with the map: each square under its column's letter, in a line that
// has its row's number and no other squares.
pub spec fn begins_with_map(lines: [Text], game: Game, weak: [Square]) -> Bool {
  ice = game.position.ice
  lines.size > ice.width
    and (every column in 0..ice.length {
      lines[0].get(9 + 4 * column) is some(letter) and letter == 'a' + column
    })
    and every row in 0..ice.width { is_row(lines[row + 1], game, weak, row) }
}

spec fn is_row(line: [u8], game: Game, weak: [Square], row: Row) -> Bool {
  length = game.position.ice.length
  line.size == 10 + 4 * length and line[3] == '1' + row and every column in 0..length {
    line[8 + 4 * column..11 + 4 * column] == drawn(game, weak, Square { column, row })
  }
}

pub fn map(game: Game, weak: [Square] = []) -> List<Text> {
  claim begins_with_map(result, game, weak)

  ice = game.position.ice
  var heading = " west  "
  for column in 0..ice.length {
    invariant heading.size == 7 + 4 * column
    invariant every done in 0..column { heading[9 + 4 * done] == 'a' + done }

    heading.add("  {Char(u8(column) + 'a')} ")
  }

  var lines: List<Text> = ["{heading}  east"], marks = Set<Mark>()
  for row in 0..ice.width {
    invariant lines.size == row + 1 and lines[0] == "{heading}  east"
    invariant every done in 0..row { is_row(lines[done + 1], game, weak, done) }

    var line = "   {row + 1} ##"
    for column in 0..ice.length {
      invariant line.size == 7 + 4 * column and line[3] == '1' + row
      invariant every done in 0..column {
        line[8 + 4 * done..11 + 4 * done] == drawn(game, weak, Square { column: done, row })
      }

      square = Square { column, row }
      mark = mark_of(game, weak, square)
      marks.add(mark)
      prove cell(ice, square, mark) == drawn(game, weak, square)
      line.add(" {cell(ice, square, mark)}")
    }

    lines.push("{line} ##")
  }

  legend = Mark.all.filter(mark => mark != :plain and marks.has(mark)).map(mark => mark.meaning)
  if not legend.is_empty() { lines.push("   {legend.join("   ")}") }
  lines
}

fn figures(load: Load) -> List<Text> {
  // The wear that's stated is what a step removes.
  claim every step: Square {
    result == ["{load.weight}", "{loss(load, step, step)}", "{load.stride}"]
  }

  ["{load.weight}", "{wear_of(load.weight)}", "{load.stride}"]
}

fn traveler_row(traveler: Traveler, remark: Str?) -> List<Text> {
  var remarks = List<Text>()
  if remark is some(text) { remarks.push(text) }
  if traveler.has_stove { remarks.push("has the stove") }
  row: List<Text> = ["   {traveler.name}", if traveler.is_waiting() { "waiting" } else { "across" }]
  row + figures(traveler.load()) + [remarks.join(", ")]
}

pub fn roster(party: Party) -> List<Text> {
  var rows: List<List<Text>> = [["", "", "weight", "wear", "stride"]]
  rows.push(traveler_row(party.guide, "guide"))
  for walker in party.walkers { rows.push(traveler_row(walker, none)) }
  for child in party.children {
    pair = party.guide.load_with(child)
    rows.push(traveler_row(child, "child"))
    rows.push(["", "with {party.guide.name}"] + figures(pair))
  }

  text = unicode.format_table(rows, [:left, :left, :right, :right, :right])
  text.lines().map(line => Text(line.trim_end()))
}
