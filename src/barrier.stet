// Where a warning may point: at squares that lie across someone's way, and at no others.
//
// A load that has no route at all can't go round any squares whatever, so that can't be the test.
// Its way is traced over thin ice too, or if there's still none, over open water.
import ./footing { Footing, Way }
import ./ice { Ice, Load, Square, spans }
import ./square_set { SquareSet }

// What a way may lead over. Each takes in the one before.
pub type Terrain = bearing_ice | any_ice | anywhere

// Some loads at a bridge. The `mended` squares, which were named already, count as bearing them.
pub data Approach { ice: Ice, loads: List<Load>, mended: List<Square> = [] }

spec fn Approach.is_open(self, terrain: Terrain, load: Load, square: Square) -> Bool {
  @ice.has(square)
    and (@mended.has(square) or match terrain {
      :bearing_ice => @ice.at(square) >= load.weight
      :any_ice => @ice.at(square) > 0
      :anywhere => true
    })
}

spec fn Approach.is_way(self, terrain: Terrain, load: Load, avoided: [Square], way: Way) -> Bool {
  spans(@ice, load, :west, way.steps)
    and every step in way.steps { @is_open(terrain, load, step) and not avoided.has(step) }
}

// Says that one of the loads has a way from bank to bank that steps on none of these squares.
spec fn Approach.has_way(self, terrain: Terrain, avoided: [Square]) -> Bool {
  any load in @loads {
    any way: Way { @is_way(terrain, load, avoided, way) }
  }
}

pub spec fn Approach.is_barred_by(self, squares: [Square]) -> Bool {
  terrain: Terrain = if @has_way(:bearing_ice, []) {
    :bearing_ice
  } else if @has_way(:any_ice, []) {
    :any_ice
  } else {
    :anywhere
  }

  // There's a way, but none round the squares, and it takes all of them to close it.
  squares.size > 0
    and not @has_way(terrain, squares)
    and (every square in squares { @has_way(terrain, squares.filter(other => other != square)) })
    and (terrain == :bearing_ice or every square in squares {
      every load in @loads { @ice.at(square) < load.weight }
    })
}

fn Approach.bear_nobody(self, squares: [Square]) -> Bool {
  squares.all(square => @loads.all(load => @ice.at(square) < load.weight))
}

fn Approach.gets_across(self, terrain: Terrain, load: Load, avoided: [Square]) -> Bool {
  claim result == any way: Way { @is_way(terrain, load, avoided, way) }

  thinnest = match terrain {
    :bearing_ice => load.weight
    :any_ice => 1
    :anywhere => 0
  }

  ground = SquareSet.on(@ice, square => @ice.at(square) >= thinnest or @mended.has(square))
  footing = Footing { ..Footing(@ice, load), ground }.avoiding(SquareSet.of(avoided))
  prove every way: Way {
    footing.leads_across(way.steps) == @is_way(terrain, load, avoided, way)
  }

  footing.gets_across()
}

fn Approach.goes_round(self, terrain: Terrain, squares: [Square]) -> Bool {
  claim result == @has_way(terrain, squares)

  @loads.any(load => @gets_across(terrain, load, squares))
}

// Checks where a bottleneck is said to be, so that whatever proposed it needn't be trusted.
pub fn Approach.meets_barrier(self, squares: [Square]) -> Bool {
  claim result == @is_barred_by(squares)

  terrain =
    [Terrain.bearing_ice, :any_ice].first_where(each => @goes_round(each, [])) else :anywhere
  not squares.is_empty()
    and not @goes_round(terrain, squares)
    and squares.all(square => @goes_round(terrain, squares.filter(other => other != square)))
    and (terrain == :bearing_ice or @bear_nobody(squares))
}
