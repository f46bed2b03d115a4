// A limit on searching. It counts work and not time, so that every machine gives up at the same
// point. A unit is about as much work as trying one step of a route.

// What each part of judging a position may take. On a recent machine, each is under a second. The
// costliest positions known on the nine bridges need a fortieth of the allowance for solving,
// and under half of that for narrowing.
pub const counting_effort = 20_000_000
pub const solving_effort = 36_000_000
pub const narrowing_effort = 60_000_000

// What a hint may spend on each position as it bisects a game, to find where it was lost.
pub const glancing_effort = solving_effort / 3

pub type Effort { pub readonly left: Size }

// The effort ran out.
pub data TooHard {}

pub fn Effort.new(units: Size = solving_effort) -> Effort { Effort { left: units } }

pub fn Effort.spend(edit self, units: Size) {
  if units > @left { fail TooHard {} }
  @left -= units
}

// Lets the work spend only one in so many `parts` of what's left, so that there's still some for
// whatever comes after it.
pub fn Effort.share<T>(edit self, parts: Int, work: fn(edit Effort) -> T fails TooHard) -> T {
  require parts >= 1

  var portion = Effort(@left / parts)
  @left -= portion.left
  answer = work(edit portion) catch e {
    @left += portion.left
    fail e
  }

  @left += portion.left
  answer
}
