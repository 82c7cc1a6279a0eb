// Which guesses a run makes, for claims to refer to. They depend only on the predictor's settings
// and on the path: the instructions that completed, and `next`, where the last of them went. There
// are no cycles here, and no cache. None of it is compiled.
import ./config { Prediction }
import ./isa { Address, Step }
import ./plain { Completion }
import ./predictor { Predictor, Verdict }

pub data Guess { step: Step, is_wrong: Bool }

// A new predictor, once it has learned each instruction of the path in turn.
pub spec fn trained_on(settings: Prediction, path: [Completion], next: Address) -> Predictor {
  opaque

  claim result.settings == settings

  last = path.last() else return Predictor(settings)
  trained_on(settings, path[..path.size - 1], last.step.address).after(last.step, next)
}

// The path's last instruction is guessed by a predictor that has learned only those before it.
pub spec fn last_verdict(settings: Prediction, path: [Completion], next: Address) -> Verdict {
  opaque

  claim if settings.predictor is :perfect { result is :no_guess }

  if settings.predictor is :perfect { return :no_guess }
  last = path.last() else return :no_guess
  trained_on(settings, path[..path.size - 1], last.step.address).judge(last.step, next)
}

pub spec fn guesses_on(settings: Prediction, path: [Completion], next: Address) -> [Guess] {
  opaque

  claim if settings.predictor is :perfect { result == [] }

  if settings.predictor is :perfect { return [] }
  last = path.last() else return []
  guesses_on(settings, path[..path.size - 1], last.step.address)
    + guess_at(last.step, last_verdict(settings, path, next))
}

pub spec fn guess_at(step: Step, verdict: Verdict) -> [Guess] {
  if verdict is :no_guess { [] } else { [Guess { step, is_wrong: verdict is :wrong }] }
}
