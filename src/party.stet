// The travelers, which bank each is on, and who may cross with whom.
import ./ice { Bank, Load, Stride }

pub type Weight = Int where 1 <= it <= 9

pub data Traveler {
  name: Text,
  weight: Weight,
  stride: Stride,
  has_stove: Bool = false,
  bank: Bank = :west,
}

pub fn Traveler.is_waiting(self) -> Bool { @bank == :west }

pub fn Traveler.load(self) -> Load {
  Load { weight: @weight, stride: @stride, has_stove: @has_stove }
}

// Hand in hand, two stand on the same square, and go at the shorter stride.
pub fn Traveler.load_with(self, child: Traveler) -> Load {
  Load {
    weight: @weight + child.weight,
    stride: min(@stride, child.stride),
    has_stove: @has_stove or child.has_stove,
  }
}

pub data Party { guide: Traveler, walkers: List<Traveler> = [], children: List<Traveler> = [] }

// Who makes a crossing. No case has a child alone.
pub type Crosser = guide | walker(Size) | guide_with(child: Size)

// Why someone can't set out.
pub type Holdup = already_across(Text) | guide_is_across

pub fn Party.is_across(self) -> Bool {
  claim result
    == (@guide.bank == :east
      and (every walker in @walkers { walker.bank == :east })
      and every child in @children { child.bank == :east })

  not (@guide.is_waiting()
    or @walkers.any(walker => walker.is_waiting())
    or @children.any(child => child.is_waiting()))
}

fn Traveler.in_lower_case(self) -> Traveler { Traveler { ..self, name: @name.lower_ascii() } }

pub fn Party.in_lower_case(self) -> Party {
  Party {
    guide: @guide.in_lower_case(),
    walkers: @walkers.map(walker => walker.in_lower_case()),
    children: @children.map(child => child.in_lower_case()),
  }
}

// Returns how often the guide still has to cross without a child: back for each one that's left
// behind, or over just once if there's none to lead.
pub fn Party.lone_crossings_left(self) -> Size {
  children = @children.count(child => child.is_waiting())
  if not @guide.is_waiting() { children } else if children == 0 { 1 } else { children - 1 }
}

pub fn Party.has(self, crosser: Crosser) -> Bool {
  match crosser {
    :guide => true
    :walker(at) => at < @walkers.size
    :guide_with(at) => at < @children.size
  }
}

// Returns each crosser who still has to make at least one crossing.
pub fn Party.crossers_left(self) -> List<Crosser> {
  claim every crosser: Crosser { result.has(crosser) == has_to_cross(self, crosser) }

  var crossers = List<Crosser>()
  for at, walker in @walkers {
    if walker.is_waiting() { crossers.push(:walker(at)) }
  }

  for at, child in @children {
    invariant every crosser: Crosser {
      is_done = crosser is :walker(_) or (crosser is :guide_with(i) and i < at)
      crossers.has(crosser) == (is_done and has_to_cross(self, crosser))
    }

    if child.is_waiting() { crossers.push(:guide_with(at)) }
  }

  if @lone_crossings_left() > 0 { crossers.push(:guide) }
  crossers
}

// Returns those who can set out now and bring the end nearer, heaviest first.
pub fn Party.useful_crossers(self) -> List<Crosser> {
  claim every crosser: Crosser { result.has(crosser) == is_useful(self, crosser) }

  has_child_to_lead = @guide.is_waiting() and @children.any(child => child.is_waiting())
  @crossers_left()
    .filter(crosser => match crosser {
      :walker(_) => true
      :guide_with(_) => has_child_to_lead
      :guide => not has_child_to_lead
    })
    .sorted_by(crosser => -@load_of(crosser).weight)
}

pub fn Party.name_of(self, crosser: Crosser) -> Text {
  require @has(crosser)

  match crosser {
    :guide => @guide.name
    :walker(at) => @walkers[at].name
    :guide_with(at) => "{@guide.name} with {@children[at].name}"
  }
}

pub fn Party.load_of(self, crosser: Crosser) -> Load {
  require @has(crosser)
  claim result == weighed(self, crosser)

  match crosser {
    :guide => @guide.load()
    :walker(at) => @walkers[at].load()
    :guide_with(at) => @guide.load_with(@children[at])
  }
}

// Only the guide, alone, ever sets out from the east.
pub fn Party.start_of(self, crosser: Crosser) -> Bank {
  if crosser == :guide { @guide.bank } else { :west }
}

pub fn Party.after_crossing(self, crosser: Crosser) -> Party {
  require @has(crosser)
  claim succeeds == may_set_out(self, crosser)
  claim if succeeds { result == moved(self, crosser) }

  var party = copy self
  match crosser {
    :guide => party.guide.bank = @guide.bank.opposite()
    :walker(at) => {
      if not @walkers[at].is_waiting() { fail Holdup.already_across(@walkers[at].name) }
      party.walkers[at].bank = :east
    }
    :guide_with(at) => {
      if not @children[at].is_waiting() { fail Holdup.already_across(@children[at].name) }
      if not @guide.is_waiting() { fail Holdup.guide_is_across }
      party.guide.bank = :east
      party.children[at].bank = :east
    }
  }

  party
}

// The rules of who crosses, as claims state them.

pub spec fn may_set_out(party: Party, crosser: Crosser) -> Bool {
  match crosser {
    :guide => true
    :walker(at) => at < party.walkers.size and party.walkers[at].bank == :west
    :guide_with(at) =>
      at < party.children.size and party.children[at].bank == :west and party.guide.bank == :west
  }
}

// The guide crosses alone to finish, or to fetch a child other than one who's at hand.
pub spec fn has_to_cross(party: Party, crosser: Crosser) -> Bool {
  children = party.children.count(child => child.bank == :west)
  match crosser {
    :guide => if party.guide.bank == :west { children != 1 } else { children > 0 }
    :walker(at) => at < party.walkers.size and party.walkers[at].bank == :west
    :guide_with(at) => at < party.children.size and party.children[at].bank == :west
  }
}

// The guide gains nothing by leaving a child behind, or by going back for nobody.
pub spec fn is_trip_wasted(party: Party) -> Bool {
  (party.guide.bank == :west) == any child in party.children { child.bank == :west }
}

pub spec fn is_useful(party: Party, crosser: Crosser) -> Bool {
  may_set_out(party, crosser) and not (crosser == :guide and is_trip_wasted(party))
}

pub spec fn weighed(party: Party, crosser: Crosser) -> Load {
  require party.has(crosser)

  match crosser {
    :guide => alone(party.guide)
    :walker(at) => alone(party.walkers[at])
    :guide_with(at) => together(party.guide, party.children[at])
  }
}

pub spec fn weighs_the_same(a: Party, b: Party) -> Bool {
  every crosser: Crosser {
    if a.has(crosser) and b.has(crosser) { weighed(a, crosser) == weighed(b, crosser) }
  }
}

pub spec fn alone(traveler: Traveler) -> Load {
  Load { weight: traveler.weight, stride: traveler.stride, has_stove: traveler.has_stove }
}

pub spec fn together(guide: Traveler, child: Traveler) -> Load {
  Load {
    weight: guide.weight + child.weight,
    stride: if guide.stride < child.stride { guide.stride } else { child.stride },
    has_stove: guide.has_stove or child.has_stove,
  }
}

pub spec fn moved(party: Party, crosser: Crosser) -> Party {
  require party.has(crosser)

  match crosser {
    :guide => Party { ..party, guide: on_other_bank(party.guide) }
    :walker(at) => Party {
      ..party,
      walkers: party.walkers.with_item_at(at, on_other_bank(party.walkers[at])),
    }
    :guide_with(at) => Party {
      ..party,
      guide: on_other_bank(party.guide),
      children: party.children.with_item_at(at, on_other_bank(party.children[at])),
    }
  }
}

pub spec fn on_other_bank(traveler: Traveler) -> Traveler {
  Traveler { ..traveler, bank: if traveler.bank == :west { :east } else { :west } }
}
