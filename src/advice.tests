import ./helpers { game_at, plan_from, small_position }

// The claims say that no hint strands anyone, but not that hints bring the end any nearer.
test "following the hints gets everyone over, with no crossing to spare" {
  var finished = 0
  for seed in 0..600 {
    start = small_position(u64(seed))
    if plan_from(start) is none { continue }

    var game = game_at(start)
    party = game.position.party
    waiting = (party.walkers + party.children).count(traveler => traveler.is_waiting())
    for _ in 0..waiting + party.lone_crossings_left() {
      :cross(move) = advise(game) else panic("seed {seed} got no crossing")
      game.play(move)
    }

    expect (seed, advise(game)) == (seed, Advice.rest)
    finished += 1
  }

  expect finished >= 200
}
