// The puzzles, from the easiest to the hardest.
import ./bridge { Bridge }
import ./effort { Effort }
import ./ice { Ice }
import ./party { Party, Traveler }
import ./position { Position }
import ./solver

const ada = Traveler { name: "Ada", weight: 2, stride: 1 }
const bruno = Traveler { name: "Bruno", weight: 4, stride: 1 }
const lena = Traveler { name: "Lena", weight: 2, stride: 2 }
const mo = Traveler { name: "Mo", weight: 3, stride: 1, has_stove: true }
const rudi = Traveler { name: "Rudi", weight: 5, stride: 3 }
const pip = Traveler { name: "Pip", weight: 1, stride: 1 }
const kit = Traveler { name: "Kit", weight: 2, stride: 2 }
const jo = Traveler { name: "Jo", weight: 1, stride: 2 }

fn built_in(title: Str, story: Str, party: Party, map: Str) -> Bridge {
  ice = Ice.parse(map) else panic("every built-in map is well formed")
  start = Position { ice, party }
  var effort = Effort()
  solution = solver.solve(start, edit effort) catch _ { panic("no built-in bridge is too hard") }
  :found(plan) = solution else panic("every built-in bridge can be crossed")
  Bridge(title, Text(story), start, plan)
}

pub const bridges: List<Bridge> = [
  built_in(
    "First Ice",
    "Every crosser thins the way for the next. Who should go first?",
    Party { guide: ada, walkers: [bruno] },
    """
      4 5 3 ~
      2 4 4 5
      """,
  ),
  built_in(
    "Stepping Stones",
    "Lena's stride clears a gap, so she can leave the good ice to others.",
    Party { guide: ada, walkers: [bruno, lena] },
    """
      ~ 2 ~ 2 ~
      2 ~ ~ ~ 1
      4 5 4 4 6
      """,
  ),
  built_in(
    "The Stove",
    "Mo carries the stove, which melts the ice on either side of him.",
    Party { guide: ada, walkers: [bruno, mo] },
    """
      2 2 3 2 2
      5 5 ~ ~ 1
      ~ 6 5 5 6
      """,
  ),
  built_in(
    "Back for Pip",
    "Ada can lead only one child at a time, so she'll have to come back.",
    Party { guide: ada, children: [pip, kit] },
    """
      2 2 ~ 4 6
      5 8 5 6 3
      ~ 2 7 2 ~
      """,
  ),
  built_in(
    "The Hourglass",
    "Everyone needs the middle, but they needn't all come at it the same way.",
    Party { guide: ada, walkers: [bruno, lena, mo], children: [pip] },
    """
      8 7 ~ ~ ~ 7 4
      2 7 6 ~ 2 8 3
      5 3 6 7 6 6 1
      8 4 ~ 2 ~ 3 8
      """,
  ),
  built_in(
    "Floes",
    "Rudi the reindeer leaps far and lands hard. Lena leads the children.",
    Party { guide: lena, walkers: [rudi], children: [kit, jo] },
    """
      8 ~ 2 4 ~ 3 ~ 2
      2 3 ~ 2 ~ 5 1 3
      ~ 6 3 5 ~ 4 ~ 6
      1 ~ 5 ~ 4 2 ~ 1
      """,
  ),
  built_in(
    "A Warm Hand",
    "Mo is the guide tonight, and he won't put the stove down.",
    Party { guide: mo, walkers: [ada], children: [pip, jo] },
    """
      ~ 8 6 4 4 ~
      6 6 9 7 6 5
      9 9 ~ ~ 7 8
      5 9 3 3 3 9
      """,
  ),
  built_in(
    "Three Small Pairs of Boots",
    "Lena has five crossings ahead of her, and Bruno has one.",
    Party { guide: lena, walkers: [bruno], children: [pip, kit, jo] },
    """
      1 8 2 ~ 3 5 9
      2 ~ 1 4 5 ~ 2
      7 5 5 8 5 4 4
      ~ 5 5 ~ 2 4 ~
      """,
  ),
  built_in(
    "The Thaw",
    "Home is on the far bank, and there's next to no ice to spare.",
    Party { guide: ada, walkers: [bruno, mo, rudi], children: [pip, kit] },
    """
      9 8 ~ 7 8 5 ~
      1 5 4 4 6 3 3
      ~ 3 ~ ~ 4 7 ~
      5 7 8 6 8 9 7
      """,
  ),
]
