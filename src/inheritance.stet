// Deals the park that a number stands for.
import random
import ./foreman
import ./park { Park }

// A new game, and how many weeks the foreman would take to win it.
pub data Inheritance { park: Park, par: Int }

// Draws parks until it finds one that the foreman can reopen, so that no game is hopeless.
pub fn inherit(seed: u64) -> Inheritance {
  var attempt = 0
  loop {
    park = Park(random.stream(seed, attempt))
    var trial = copy park
    foreman.play_out(edit trial)
    if trial.ending() == :reopened { return Inheritance { park, par: trial.week - 1 } }
    attempt += 1
  }
}
