import ./helpers { small_plan }

test "a lap that takes the whole interval leaves no break" {
  (beach, rota) = (small_plan(), small_plan().loops[0])
  expect outlook_of(beach, Loop { ..rota, interval: 11 }) == :breaks(10, 1)
  expect outlook_of(beach, Loop { ..rota, interval: 10 }) == :no_break(10)
}

test "a loop needs a guard for each tower, and one more" {
  beach = Plan { ..small_plan(), guards: [] }
  expect outlook_of(beach, beach.loops[0]) == :short_of(3)
}
