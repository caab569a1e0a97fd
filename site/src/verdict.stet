// What a day comes to, and whether it may be called sound.
import ./findings { Finding }
import ./plan { Guard, Plan }
import ./walks { Leg }

// All but the first are for a day with no findings.
pub type Verdict = flawed | no_water | rests_on_a_guess | pull_misses(Guard) | sound

// `guessed` has the day's untimed walks. Of several doubts, the first of those above is given.
pub fn verdict_of(plan: Plan, found: [Finding], guessed: [Leg], pulled_in_vain: Guard?) -> Verdict {
  claim (result == :flawed) == (found.size > 0)

  // The harm: a day passes though something is wrong with it, or was never put to the proof.
  claim (result == :sound)
    == (found.size == 0
      and plan.stretches.size > 0
      and guessed.size == 0
      and pulled_in_vain is none)

  if not found.is_empty() { return :flawed }
  if plan.stretches.is_empty() { return :no_water }
  if not guessed.is_empty() { return :rests_on_a_guess }
  if pulled_in_vain is some(guard) { :pull_misses(guard) } else { :sound }
}
