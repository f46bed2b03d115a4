import ./bridges { bridges }
import ./effort { Effort, solving_effort }
import ./helpers { ice_of, move_of, small_position, traveler }
import ./judging { judge_afresh }
import ./model
import ./solver
import ./survey

// Fails the test if the position can't be judged, or its squares can't be narrowed down.
fn warning_at(position: Position) -> Warning? {
  finding = judge_afresh(position)
  expect finding != :unknown
  :dead_end(warning) = finding else return none
  expect warning.basis != :rough
  warning
}

fn said(map: Str, party: Party) -> Text {
  position = Position { ice: ice_of(map), party }
  warning_at(position)?.text() else ""
}

const punctuation = ascii_set(",;.!")
const ada = traveler("Ada", 2)

test "there's no warning while the ice is enough" {
  expect said("9 2 9", Party { guide: ada }) == ""
}

test "a warning names whoever the ice won't bear, and the other weak places" {
  expect said("3 9 3 / 3 9 ~", Party { guide: ada, walkers: [traveler("Bruno", 4)] })
    == "Bottleneck at a1 and a2! It won't bear Bruno, and there's no way round. Also too weak: c1."
}

test "a warning counts the guide's returns" {
  children = [traveler("Pip", 1), traveler("Kit", 1), traveler("Jo", 1)]
  expect said("9 5 9", Party { guide: ada, children })
    == "Bottleneck at b1! There's no way round it for Ada with Pip, Ada with Kit, Ada with Jo and "
      + "Ada going back 2 times. They would wear away 5, and it can spare only 4 before it's too "
      + "thin for them."
}

test "a neck is reported when the guide's return leaves it too thin for the second child" {
  party = Party { guide: ada, children: [traveler("Kit", 2), traveler("Jo", 2)] }
  expect said("9 7 9", party) == ""
  expect said("9 6 9", party)
    == "Bottleneck at b1! Whatever the order and the routes, the ice there gives out before "
      + "everyone is past."
}

test "a neck is reported when the stove would melt it" {
  mo = traveler("Mo", 2, has_stove: true)
  expect said("9 ~ / 2 9", Party { guide: mo }) == ""
  expect said("9 9 ~ / ~ 2 9", Party { guide: mo }).starts_with("Bottleneck at b2!")
  expect said("9 2 9 / 9 2 9", Party { guide: mo, walkers: [mo] })
    .starts_with("Bottleneck at b1 and b2!")
}

test "the squares that a warning names stop a player who tries everything, by themselves" {
  set_time_limit(120s)
  var by_counting = 0, by_search = 0
  for seed in 0..7500 {
    position = small_position(u64(seed))
    warning = warning_at(position) else continue
    is_counted = not survey.bottlenecks(position).is_empty()
    if is_counted and by_counting == 200 { continue }

    firm = SquareSet.on(position.ice, square => not warning.squares.has(square)).list()
    can_finish = model.can_finish(position, limit: 8000, firm: firm) else continue
    expect (seed, can_finish) == (seed, false)
    if is_counted { by_counting += 1 } else { by_search += 1 }
  }

  // The model gives up on thick ice, so make sure that it judged plenty of each kind.
  expect by_counting == 200 and by_search >= 100
}

test "a warning's words name just the squares that it marks, in the same order" {
  set_time_limit(120s)
  var warned = 0
  for seed in 0..1500 {
    warning = warning_at(small_position(u64(seed))) else continue
    words = warning.lines().join(" ")
    named = words.words().filter_map(word => Square.parse(word.trim_chars(punctuation)))
    expect (seed, words, named) == (seed, warning.text(), warning.squares)
    warned += 1
  }

  expect warned >= 400
}

test "the costliest dead end known on the nine bridges is judged with ease, and narrowed in full" {
  set_time_limit(120s)
  position = bridges[7].start.after(move_of(:guide, "b4 c4 d3 e2 f1 g1"))
  var tenth = Effort(solving_effort / 10)
  expect solver.solve(position, edit tenth) == :lost(SquareSet())
  expect warning_at(position) is not none
}

test "squares that are kept from an earlier warning are named from west to east" {
  expect Warning { squares: helpers.route_of("g5 h4 b2 b1"), basis: :kept }.lines() == [
    "Bottleneck at b1, b2, g5 and h4! Whatever the order and the routes, the ice",
    "there gives out before everyone is past.",
  ]
}
