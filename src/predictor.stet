// Guesses where each conditional branch, `ret` and `jr` will go. It's only ever told about
// instructions that have completed, and knows nothing of cycles, the cache or writes to code.
import ./config { Prediction }
import ./isa { Address, Step, memory_words }
import ./machine { next_address }

must not panic

// How the guess for one instruction turned out.
pub type Verdict = no_guess | right | wrong

type Counter = u8 where it <= 3
type Targets = List<Address?> where it.size == memory_words

pub type Predictor {
  pub readonly settings: Prediction,
  counters: List<Counter>,
  outcomes: u16 = 0,  // 1 for each taken branch, with the newest in the lowest bit.
  returns: Deque<Address> = Deque(),  // The newest is at the back.
  targets: Targets = List.filled(memory_words, none),  // Where the last `jr` at each word went.
} where counters.size == settings.counters and returns.size <= settings.returns
  claim every method { @settings == old @settings }

pub fn Predictor.new(settings: Prediction) -> Predictor {
  Predictor { settings, counters: List.filled(settings.counters, 1) }
}

pub fn Predictor.is_guessing(self) -> Bool { @settings.predictor is not :perfect }

// Compares the guess for a step with `next`, which is where it really went.
pub fn Predictor.judge(self, step: Step, next: Address) -> Verdict {
  // Every conditional branch, `ret` and `jr` is guessed, and nothing else is.
  claim (result is not :no_guess)
    == (@is_guessing()
      and (step.instruction.is_branch()
        or step.instruction.op is :return_to_caller | :jump_to_register))

  // A branch to the next word never loses a cycle.
  claim if step.instruction.is_branch()
      and step.instruction.operand == next == next_address(step.address) {
    result is not :wrong
  }

  if not @is_guessing() { return :no_guess }

  guess: u16? = match step.instruction.op {
    :return_to_caller => @returns.last()
    :jump_to_register => @targets[step.address / 4]
    _ if not step.instruction.is_branch() => return :no_guess
    _ if @expects_taken(step) => step.instruction.operand
    else => next_address(step.address)
  }

  if guess == next { :right } else { :wrong }
}

// The guess doesn't look at the truth: whichever way the step goes, only one address is right.
pub proof fn guesses_blindly(predictor: Predictor, step: Step, next: Address, other: Address) {
  require predictor.judge(step, next) is :right and other != next
  claim predictor.judge(step, other) is :wrong
}

fn Predictor.expects_taken(self, branch: Step) -> Bool {
  if @settings.predictor is :static { return branch.instruction.operand <= branch.address }
  @counters[@counter_for(branch.address)] >= 2
}

fn Predictor.counter_for(self, address: Address) -> Size {
  history_bits = if @settings.predictor is :gshare { @settings.history } else { 0 }
  history = Int(@outcomes) & ((1 << history_bits) - 1)
  (Int(address / 4) ^ history) & (@counters.size - 1)
}

// This is only for claims, which can't call a method that edits.
pub fn Predictor.after(self, step: Step, next: Address) -> Predictor {
  var predictor = self
  predictor.learn(step, next)
  predictor
}

pub fn Predictor.learn(edit self, step: Step, next: Address) {
  match step.instruction.op {
    :call => @push_return(next_address(step.address))
    :return_to_caller => @returns.pop_back()
    :jump_to_register => @targets[step.address / 4] = next
    _ if step.instruction.is_branch() => {
      @learn_branch(step.address, is_taken: next != next_address(step.address))
    }
    else => {}
  }
}

fn Predictor.push_return(edit self, address: Address) {
  if @settings.returns == 0 { return }
  if @returns.size == @settings.returns { @returns.pop_front() }
  @returns.push_back(address)
}

fn Predictor.learn_branch(edit self, address: Address, is_taken: Bool) {
  edit counter = @counters[@counter_for(address)]
  if is_taken and counter < 3 { counter += 1 }
  if not is_taken and counter > 0 { counter -= 1 }
  @outcomes = (@outcomes <<% 1) | u16(is_taken)
}
