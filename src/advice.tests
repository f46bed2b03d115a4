import random
import ./helpers { game_at, plan_from, small_position, wander }
import ./judging { judge_afresh }

// `hints_get_everyone_over` claims that the hints win, but not that they waste no crossing.
test "following the hints gets everyone over, with no crossing to spare" {
  var finished = 0
  for seed in 0..600 {
    start = small_position(u64(seed))
    if plan_from(start) is none { continue }

    var game = game_at(start)
    party = game.position.party
    waiting = (party.walkers + party.children).count(traveler => traveler.is_waiting())
    for _ in 0..waiting + party.lone_crossings_left() {
      :follow(plan) = advise(game) else panic("seed {seed} got no crossing")
      game.play(plan[0].move)
    }

    expect (seed, advise(game)) == (seed, Advice.rest)
    finished += 1
  }

  expect finished >= 200
}

test "a hint undoes as many crossings as a player would, who undid each that left a warning" {
  set_time_limit(120s)
  var deep_ones = 0
  for seed in 0..1500 {
    start = small_position(u64(seed))
    if plan_from(start) is none { continue }

    var game = game_at(start), rng = random.new(u64(seed))
    for _ in 0..3 { wander(edit game, edit rng) }
    :take_back(count, stops_short) = advise(game) else continue

    var undone = 0
    while judge_afresh(game.position) is :dead_end(_) {
      game.undo(1)
      undone += 1
    }

    expect judge_afresh(game.position) is :way(_)
    expect (seed, count, stops_short) == (seed, undone, false)
    if count >= 3 { deep_ones += 1 }
  }

  expect deep_ones >= 50
}
