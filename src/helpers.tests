import ./ice { Ice, Square }

// Reads a map whose rows are separated by slashes.
pub fn ice_of(map: Str) -> Ice { Ice.parse(map.replace("/", "\n")) else panic("a bad map") }

pub fn route_of(names: Str) -> List<Square> {
  names.words().map(name => Square.parse(name) else panic("a bad square"))
}
