// Counts the predictor's guesses, and those that were wrong, in all and at each address.
import ./guesses { Guess, guess_at }
import ./isa { Address, Instruction, Step, memory_words }
import ./predictor { Verdict }

// `last_wrong` is the instruction that the address had at its last wrong guess.
pub data Score { guesses: Int = 0, wrong: Int = 0, last_wrong: Instruction? = none }

type Scores = List<Score> where it.size == memory_words

pub type Scoreboard {
  scores: Scores = List.filled(memory_words, Score {}),
  pub readonly guesses: Int = 0,
  pub readonly wrong: Int = 0,
  pub readonly recorded: ProofOnly<List<Guess>> = proof_only([]),
}
  claim @guesses == @recorded.size and @wrong == @recorded.count(guess => guess.is_wrong)
  claim every address: Address { is_score_of(@scores[address / 4], address, @recorded) }

spec fn is_score_of(score: Score, address: Address, guesses: [Guess]) -> Bool {
  score.guesses == guesses.count(guess => guess.step.address == address)
    and score.wrong == guesses.count(guess => guess.step.address == address and guess.is_wrong)
    and score.last_wrong == last_wrong_at(address, guesses)
}

spec fn last_wrong_at(address: Address, guesses: [Guess]) -> Instruction? {
  last = guesses.last() else return none
  if last.step.address == address and last.is_wrong { return last.step.instruction }
  last_wrong_at(address, guesses[..guesses.size - 1])
}

pub fn Scoreboard.new() -> Scoreboard { Scoreboard {} }

pub fn Scoreboard.score_of(self, address: Address) -> Score { @scores[address / 4] }

pub fn Scoreboard.record(edit self, step: Step, verdict: Verdict) {
  claim @recorded == old @recorded + guess_at(step, verdict)
  claim @wrong == old @wrong + Int(verdict is :wrong)

  if verdict is :no_guess { return }

  @recorded = proof_only(@recorded + [Guess { step, is_wrong: verdict is :wrong }])
  edit score = @scores[step.address / 4]
  score.guesses += 1
  @guesses += 1
  if verdict is :wrong {
    score.wrong += 1
    score.last_wrong = step.instruction
    @wrong += 1
  }
}
