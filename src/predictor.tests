import ./config { PredictorKind }
import ./guess_model { Choices }
import ./isa { Instruction, Op }
import ./reference { Completed }

// An instruction that completed, and where it went.
data Move { address: Address, op: Op, operand: u16 = 0, next: Address }

fn branch(address: Address, target: Address, next: Address) -> Move {
  Move { address, op: :branch_if_equal, operand: target, next }
}

fn call(address: Address) -> Move { Move { address, op: :call, operand: 400, next: 400 } }

fn ret(next: Address) -> Move { Move { address: 400, op: :return_to_caller, next } }

fn jr(address: Address, next: Address) -> Move { Move { address, op: :jump_to_register, next } }

fn Move.step(self) -> Step {
  Step { address: @address, instruction: Instruction { op: @op, operand: @operand } }
}

// A mark for each move: + for a right guess, x for a wrong one, and a dot for none.
fn marks(settings: Prediction, moves: [Move]) -> Text {
  var predictor = Predictor(settings), text = ""
  for move in moves {
    text.add(match predictor.judge(move.step(), move.next) {
      :no_guess => "."
      :right => "+"
      :wrong => "x"
    })

    predictor.learn(move.step(), move.next)
  }

  text
}

// One branch, which is taken at each T.
fn turns(outcomes: Str) -> List<Move> {
  outcomes.bytes.map(outcome => branch(8, 0, if outcome == 'T' { 0 } else { 12 }))
}

const guessers: [PredictorKind] = [:static, :bimodal, :gshare]

expect marks(Prediction {}, [branch(8, 0, 12), call(12), ret(0), jr(0, 8)]) == "...."

test "static guesses taken when the target isn't after the branch" {
  moves = [branch(8, 0, 0), branch(8, 8, 8), branch(8, 8, 12), branch(8, 20, 20), branch(8, 20, 12)]
  expect marks(Prediction { predictor: :static }, moves) == "++xx+"
}

test "a counter starts at 1, and stays within 0 to 3" {
  expect marks(Prediction { predictor: :bimodal }, turns("TTTTNNNNNTTT")) == "x+++xx+++xx+"
}

test "branches share a counter if their words are the same modulo the counters" {
  moves = [branch(8, 0, 0), branch(16, 0, 0), branch(24, 0, 0)]
  expect marks(Prediction { predictor: :bimodal, counters: 4 }, moves) == "xx+"
}

test "gshare learns a pattern that bimodal can't" {
  moves = turns("TNTNTNTN")
  expect marks(Prediction { predictor: :bimodal }, moves) == "xxxxxxxx"
  expect marks(Prediction { predictor: :gshare, history: 0 }, moves) == "xxxxxxxx"
  expect marks(Prediction { predictor: :gshare, history: 1 }, moves) == "x+++++++"
}

test "gshare can use all of the longest history" {
  settings = Prediction { predictor: :gshare, counters: 65536, history: 16 }
  expect marks(settings, turns("T".repeat(19))) == "x".repeat(17) + "++"
}

test "a branch to the next word is guessed right, and is learned as not taken" {
  onward = each(branch(8, 12, 12), branch(0xfffc, 0, 0))
  expect marks(Prediction { predictor: each(guessers) }, [onward, onward]) == "++"

  moves = turns("TT") + [onward, onward] + turns("T")
  expect marks(Prediction { predictor: :bimodal, counters: 1 }, moves) == "x+++x"
}

test "the stack keeps the newest return addresses" {
  predictor = each(guessers)
  moves = [call(0), call(8), call(0xfffc), ret(0), ret(12), ret(4), ret(4)]
  expect marks(Prediction { predictor }, moves) == "...+++x"
  expect marks(Prediction { predictor, returns: 2 }, moves) == "...++xx"
  expect marks(Prediction { predictor, returns: 0 }, moves) == "...xxxx"
}

test "a return pops its guess even if that's wrong, and a jr pops nothing" {
  moves = [call(0), call(8), ret(40), jr(40, 4), ret(4)]
  expect marks(Prediction { predictor: each(guessers) }, moves) == "..xx+"
}

test "a jr is guessed to go where the last jr at its address went" {
  moves = [jr(8, 0), jr(8, 0), jr(12, 0), jr(8, 20), branch(8, 12, 12), jr(8, 20), jr(12, 0)]
  expect marks(Prediction { predictor: each(guessers) }, moves) == "x+xx+++"
}

// These few words are at both ends of memory, so they share counters, and the last one wraps.
const words: [Address] = [0, 4, 8, 0x8000, 0xfff8, 0xfffc]
type Word = Int where 0 <= it < 6
type Flow = taken | not_taken | jump | call | ret | jr

test "any path gets the slow model's guesses" (choices: Choices, path: List<(Flow, Word, Word)>) {
  moves = path.map(((flow, from, to)) => {
    (address, target) = (words[from], words[to])
    match flow {
      :taken => branch(address, target, target)
      :not_taken => branch(address, target, next_address(address))
      :jump => Move { address, op: :jump, operand: target, next: target }
      :call => Move { ..call(address), operand: target, next: target }
      :ret => Move { ..ret(target), address }
      :jr => jr(address, target)
    }
  })

  completed = moves.map(move => {
    word = Int(move.step().instruction.encode())
    Completed { address: move.address, word, next: move.next, written: [], output: none }
  })

  expected = guess_model.wrong_guesses(completed, choices.settings()).map(is_wrong => {
    if is_wrong is none { "." } else if is_wrong == true { "x" } else { "+" }
  })

  expect marks(choices.settings(), moves) == expected.join("")
}
