import ./ice { Ice, Square, Stride }
import ./party { Crosser, Traveler, Weight }
import ./position { Move }

// Reads a map whose rows are separated by slashes.
pub fn ice_of(map: Str) -> Ice { Ice.parse(map.replace("/", "\n")) else panic("a bad map") }

pub fn route_of(names: Str) -> List<Square> {
  names.words().map(name => Square.parse(name) else panic("a bad square"))
}

pub fn move_of(crosser: Crosser, route: Str) -> Move { Move { crosser, route: route_of(route) } }

pub fn traveler(
  name: Str,
  weight: Weight,
  stride: Stride = 1,
  has_stove: Bool = false,
) -> Traveler {
  Traveler { name, weight, stride, has_stove }
}
