// How the reader's spacing of a slope compares with the even one.
import ./shaping { Shaping }

// `unmixed` has the right intervals, in an order that's further from the line.
pub type Verdict = solved | unmixed | closer_but_uneven | uneven

// Both are spacings of the same slope.
pub fn verdict_on(attempt: Shaping, even: Shaping) -> Verdict {
  // Intervals that differ by more than a row are never praised, however near the line they are.
  claim (result is :solved | :unmixed) == not is_lopsided(attempt)
  claim (result == :solved) == (not is_lopsided(attempt) and not is_closer(even, attempt))
  claim (result == :closer_but_uneven) == (is_lopsided(attempt) and is_closer(attempt, even))

  // A reader who copies the answer is never told that it's wrong.
  claim if even.is_even() and attempt == even { result == :solved }

  if attempt.unevenness() <= 1 {
    if attempt.worst_miss() <= even.worst_miss() { :solved } else { :unmixed }
  } else {
    if attempt.worst_miss() < even.worst_miss() { :closer_but_uneven } else { :uneven }
  }
}

spec fn is_lopsided(shaping: Shaping) -> Bool {
  any long in shaping.steps {
    any short in shaping.steps { long.rows - short.rows >= 2 }
  }
}

// Every step of `near` is strictly closer to the line than some step of `far`.
spec fn is_closer(near: Shaping, far: Shaping) -> Bool {
  any worst in 0..far.steps.size {
    every index in 0..near.steps.size { near.miss(index) < far.miss(worst) }
  }
}
