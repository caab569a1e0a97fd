import ./day { Day }
import ./findings { findings_of }
import ./helpers { bo, small_plan, strict_plan }

test "findings come first, then a lack of water, then a guess, and then a pull that misses" {
  (beach, dry) = (small_plan(), Plan { ..small_plan(), stretches: [] })
  (guessed, idle) = ([Leg { from: :station, to: :tower(21) }], beach.guards[bo])
  expect verdict_of(dry, findings_of(Day(strict_plan())), guessed, idle) == :flawed
  expect verdict_of(dry, [], guessed, idle) == :no_water
  expect verdict_of(beach, [], guessed, idle) == :rests_on_a_guess
  expect verdict_of(beach, [], [], idle) == :pull_misses(idle)
  expect verdict_of(beach, [], [], none) == :sound
}
