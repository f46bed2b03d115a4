// A slow and obvious player, written from the rules. It takes one step at a time, in every way
// that's allowed, and shares no logic with the program.
import ./ice { Square }
import ./position { Position }

data Person { weight: Int, stride: Int, has_stove: Bool, is_guide: Bool, is_child: Bool }

// Those on the ice stand at `spot`. The banks are columns -1 and `length`.
data State {
  ice: Map<(Int, Int), Int>,
  is_east: List<Bool>,
  on_ice: List<Int> = [],
  spot: (Int, Int)? = none,
}

fn people_of(position: Position) -> List<(Person, Bool)> {
  party = position.party
  everyone = [party.guide] + party.walkers + party.children
  List.filled_by(everyone.size, at => {
    one = everyone[at]
    person = Person {
      weight: one.weight,
      stride: one.stride,
      has_stove: one.has_stove,
      is_guide: at == 0,
      is_child: at > party.walkers.size,
    }

    (person, one.bank == :east)
  })
}

fn departures(people: [Person], state: State) -> List<State> {
  var groups = List<List<Int>>()
  for at, person in people {
    if person.is_child {
      if not state.is_east[at] and not state.is_east[0] { groups.push([0, at]) }
    } else if person.is_guide or not state.is_east[at] {
      groups.push([at])
    }
  }

  groups.map(group => State { ..state, on_ice: group })
}

fn steps(people: [Person], length: Int, firm: [Square], state: State) -> List<State> {
  group = state.on_ice.map(at => people[at])
  weight = group.sum(person => person.weight)
  stride = group.map(person => person.stride).min() else panic("someone is on the ice")
  (home, goal) = if state.is_east[state.on_ice[0]] { (length, -1) } else { (-1, length) }

  var next = List<State>()
  if state.spot is some((column, _)) and (goal - column).abs() <= stride {
    var landed = State { ice: state.ice, is_east: state.is_east }
    for at in state.on_ice { landed.is_east[at] = goal == length }
    next.push(landed)
  }

  for (column, row), thickness in state.ice {
    (from_column, from_row) = state.spot else (home, row)
    if (column - from_column).abs() + (row - from_row).abs() > stride or thickness < weight {
      continue
    }

    var stepped = State { ..state, spot: (column, row) }
    stepped.ice[(column, row)] = thickness - if weight >= 4 { 2 } else { 1 }
    for side in [row - 1, row + 1] {
      if group.any(person => person.has_stove) and state.ice.get((column, side)) is some(left) {
        stepped.ice[(column, side)] = max(left - 1, 0)
      }
    }

    for square in firm {
      stepped.ice[(square.column, square.row)] = state.ice[(square.column, square.row)]
    }

    next.push(stepped)
  }

  next
}

// Returns none if there are more than `limit` states to look at. The `firm` squares never wear.
pub fn can_finish(position: Position, limit: Int, firm: [Square] = []) -> Bool? {
  people = people_of(position).map(((person, _)) => person)
  var start = State { ice: Map(), is_east: people_of(position).map(((_, is_east)) => is_east) }
  for column in 0..position.ice.length {
    for row in 0..position.ice.width {
      start.ice[(column, row)] = position.ice.at(Square { column, row })
    }
  }

  var seen = Set<(List<Int>, List<Bool>, List<Int>, (Int, Int)?)>(), to_visit: List<State> = [start]
  while to_visit.pop() is some(state) {
    if state.on_ice.is_empty() and state.is_east.all(is_east => is_east) { return true }
    key = (state.ice.values(), state.is_east, state.on_ice, state.spot)
    if seen.has(key) { continue }
    seen.add(key)
    if seen.size > limit { return none }
    to_visit += if state.on_ice.is_empty() {
      departures(people, state)
    } else {
      steps(people, position.ice.length, firm, state)
    }
  }

  false
}
