// A slow model of the predictors, written from README.md. It keeps no tables, and works out each
// guess afresh from the instructions before it. It shares no code with the emulator.
import ./config { Prediction }
import ./reference { Completed }

// For each instruction, whether its guess is wrong, or none if it isn't guessed.
pub fn wrong_guesses(path: [Completed], settings: Prediction) -> List<Bool?> {
  if settings.predictor is :perfect { return List.filled(path.size, none) }

  numbers = List.filled_by(path.size, at => counter_number(path[..at], path[at], settings))
  List.filled_by(path.size, at => {
    (done, before) = (path[at], path[..at])
    match done.word % 256 {
      20..=23 if done.word / 65536 == following(done) => false
      20..=23 if settings.predictor is :static => {
        (done.word / 65536 <= done.address) != is_taken(done)
      }
      20..=23 => (counter_value(numbers[at], before, numbers) >= 2) != is_taken(done)
      26 => return_guess(before, settings.returns) != done.next
      27 => {
        last = before.last_where(other => other.word % 256 == 27 and other.address == done.address)
        last?.next != done.next
      }
      else => none
    }
  })
}

fn following(done: Completed) -> Int { (done.address + 4) % 65536 }

fn is_branch(done: Completed) -> Bool { done.word % 256 is 20..=23 }

fn is_taken(done: Completed) -> Bool { done.next != following(done) }

// Which counter an instruction uses, if it's a conditional branch.
fn counter_number(before: [Completed], done: Completed, settings: Prediction) -> Int? {
  if not is_branch(done) { return none }

  var history = 0
  if settings.predictor is :gshare {
    for taken in before
        .filter_map(other => if is_branch(other) { is_taken(other) } else { none })
        .last_items(settings.history) {
      history = 2 * history + Int(taken)
    }
  }

  ((done.address / 4) ^ history) % settings.counters
}

fn counter_value(number: Int?, before: [Completed], numbers: [Int?]) -> Int {
  var value = 1
  for at, done in before {
    if numbers[at] == number {
      value = (value + if is_taken(done) { 1 } else { -1 }).clamp(0, 3)
    }
  }

  value
}

fn return_guess(before: [Completed], kept: Int) -> Int? {
  var stack = List<Int>()
  for done in before {
    if done.word % 256 == 25 { stack.push(following(done)) }
    if done.word % 256 == 26 { _ = stack.pop() }
    if stack.size > kept { _ = stack.remove(0) }
  }

  stack.last()
}

type CounterBits = Int where 0 <= it <= 16
type Depth = Int where 0 <= it <= 4

// Settings for a test to generate. The stack is short, so that it overflows.
pub data Choices {
  predictor: config.PredictorKind,
  penalty: config.Penalty,
  counter_bits: CounterBits,
  history: config.HistoryBits,
  returns: Depth,
}

pub fn Choices.settings(self) -> Prediction {
  Choices { predictor, penalty, counter_bits, history, returns } = self
  Prediction { predictor, penalty, counters: 1 << counter_bits, history, returns }
}
