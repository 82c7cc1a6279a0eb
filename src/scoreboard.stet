// Counts the predictor's guesses, and those that were wrong.
import ./predictor { Verdict }

pub type Scoreboard { pub readonly guesses: Int = 0, pub readonly wrong: Int = 0 }

pub fn Scoreboard.new() -> Scoreboard { Scoreboard {} }

pub fn Scoreboard.record(edit self, verdict: Verdict) {
  if verdict is :no_guess { return }

  @guesses += 1
  @wrong += Int(verdict is :wrong)
}
