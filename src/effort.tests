test "it allows just as much as it was given" {
  var effort = Effort(10)
  effort.spend(10)
  expect effort.spend(1) fails TooHard {}
}

test "a share costs only what it spent, even if it ran out" {
  var effort = Effort(100)
  effort.share(2, (edit half) => half.spend(20))
  expect effort.left == 80

  expect effort.share(2, (edit half) => {
    half.spend(30)
    half.spend(11)
  }) fails TooHard {}

  expect effort.left == 50
}
