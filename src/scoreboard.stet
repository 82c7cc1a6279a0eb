// Counts the predictor's guesses, and those that were wrong, in all and at each address.
import ./isa { Address, Instruction, Step, memory_words }
import ./predictor { Verdict }

// `last_wrong` is the instruction that the address had at its last wrong guess.
pub data Score { guesses: Int = 0, wrong: Int = 0, last_wrong: Instruction? = none }

type Scores = List<Score> where it.size == memory_words

pub type Scoreboard {
  scores: Scores = List.filled(memory_words, Score {}),
  pub readonly guesses: Int = 0,
  pub readonly wrong: Int = 0,
}

pub fn Scoreboard.new() -> Scoreboard { Scoreboard {} }

pub fn Scoreboard.score_of(self, address: Address) -> Score { @scores[address / 4] }

pub fn Scoreboard.record(edit self, step: Step, verdict: Verdict) {
  if verdict is :no_guess { return }

  edit score = @scores[step.address / 4]
  score.guesses += 1
  @guesses += 1
  if verdict is :wrong {
    score.wrong += 1
    score.last_wrong = step.instruction
    @wrong += 1
  }
}
