// The puzzles, from the easiest to the hardest.
import ./ice { Ice }
import ./party { Party, Traveler }
import ./position { Position }

pub data Bridge { title: Text, story: Text, start: Position }

const ada = Traveler { name: "Ada", weight: 2, stride: 1 }
const bruno = Traveler { name: "Bruno", weight: 4, stride: 1 }
const lena = Traveler { name: "Lena", weight: 2, stride: 2 }
const mo = Traveler { name: "Mo", weight: 3, stride: 1, has_stove: true }
const pip = Traveler { name: "Pip", weight: 1, stride: 1 }
const kit = Traveler { name: "Kit", weight: 2, stride: 2 }

fn bridge(title: Str, story: Str, party: Party, map: Str) -> Bridge {
  ice = Ice.parse(map) else panic("every built-in map is well formed")
  Bridge { title, story, start: Position { ice, party } }
}

pub const bridges: List<Bridge> = [
  bridge(
    "First Ice",
    "Every crosser thins the way for the next. Who should go first?",
    Party { guide: ada, walkers: [bruno] },
    """
      4 5 3 ~
      2 4 4 5
      """,
  ),
  bridge(
    "Stepping Stones",
    "Lena's stride clears a gap, so she can leave the good ice to others.",
    Party { guide: ada, walkers: [bruno, lena] },
    """
      ~ 2 ~ 2 ~
      2 ~ ~ ~ 1
      4 5 4 4 6
      """,
  ),
  bridge(
    "The Stove",
    "Mo carries the stove, which melts the ice on either side of him.",
    Party { guide: ada, walkers: [bruno, mo] },
    """
      2 2 3 2 2
      5 5 ~ ~ 1
      ~ 6 5 5 6
      """,
  ),
  bridge(
    "Back for Pip",
    "Ada can lead only one child at a time, so she'll have to come back.",
    Party { guide: ada, children: [pip, kit] },
    """
      2 2 ~ 4 6
      5 8 5 6 3
      ~ 2 7 2 ~
      """,
  ),
]
