// Draws a game as lines of text.
import unicode
import ./game { Game }
import ./ice { Ice, Load, Square, wear_of }
import ./party { Party, Traveler }

// How a square stands out on the map.
table Mark | open: Str | close: Str | meaning: Str {
  plain    | " "       | " "        | ""
  stepped  | "("       | ")"        | "(n) just stepped on"
  melted   | " "       | "'"        | "n' just melted"
  weak     | "["       | "]"        | "[n] bottleneck"
}

fn mark_of(game: Game, weak: [Square], square: Square) -> Mark {
  if weak.has(square) { return :weak }
  turn = game.turns.last() else return :plain
  if turn.move.route.has(square) { return :stepped }
  if game.position.ice.at(square) < turn.before.ice.at(square) { :melted } else { :plain }
}

fn cell(ice: Ice, square: Square, mark: Mark) -> Text {
  thickness = ice.at(square)
  if thickness == 0 { "{mark.open}~{mark.close}" } else { "{mark.open}{thickness}{mark.close}" }
}

pub fn map(game: Game, weak: [Square] = []) -> List<Text> {
  ice = game.position.ice
  var heading = " west  "
  for column in 0..ice.length { heading.add("  {Char(u8(column) + 'a')} ") }

  var lines: List<Text> = ["{heading}  east"], marks = Set<Mark>()
  for row in 0..ice.width {
    var line = "   {row + 1} ##"
    for column in 0..ice.length {
      square = Square { column, row }
      mark = mark_of(game, weak, square)
      marks.add(mark)
      line.add(" {cell(ice, square, mark)}")
    }

    lines.push("{line} ##")
  }

  legend = Mark.all.filter(mark => mark != :plain and marks.has(mark)).map(mark => mark.meaning)
  if not legend.is_empty() { lines.push("   {legend.join("   ")}") }
  lines
}

fn figures(load: Load) -> List<Text> {
  ["{load.weight}", "{wear_of(load.weight)}", "{load.stride}"]
}

fn traveler_row(traveler: Traveler, remark: Str?) -> List<Text> {
  var remarks = List<Text>()
  if remark is some(text) { remarks.push(text) }
  if traveler.has_stove { remarks.push("has the stove") }
  row: List<Text> = ["   {traveler.name}", if traveler.is_waiting() { "waiting" } else { "across" }]
  row + figures(traveler.load()) + [remarks.join(", ")]
}

pub fn roster(party: Party) -> List<Text> {
  var rows: List<List<Text>> = [["", "", "weight", "wear", "stride"]]
  rows.push(traveler_row(party.guide, "guide"))
  for walker in party.walkers { rows.push(traveler_row(walker, none)) }
  for child in party.children {
    pair = party.guide.load_with(child)
    rows.push(traveler_row(child, "child"))
    rows.push(["", "with {party.guide.name}"] + figures(pair))
  }

  text = unicode.format_table(rows, [:left, :left, :right, :right, :right])
  text.lines().map(line => Text(line.trim_end()))
}
