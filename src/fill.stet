// The fill unit builds one trace at a time, out of instructions that have completed.
import ./config { Config }
import ./isa { Address, Step, memory_words }
import ./rules { Rule }
import ./trace { Trace, contains }

must only panic explicitly

type State = idle | collecting | finished
type WordFlags = List<Bool> where it.size == memory_words

pub type FillUnit {
  pub readonly rule: Rule?,  // With no rule, the cache is off, and no trace is ever started.
  pub readonly config: Config,
  state: State = :idle,
  pub readonly steps: List<Step> = [],
  branches: Int = 0,
  has_word: WordFlags = List.filled(memory_words, false),  // Which words of memory are in `steps`.
}
  claim fits_in_trace(@steps, @config)
  claim @branches == branches_in(@steps)
  claim every address: Address { @has_word[address / 4] == contains(@steps, address) }
  claim if @state is :finished {
    @steps.size > 0
  } else {
    @steps.size < @config.width and @branches < @config.branches
  }

pub spec fn branches_in(steps: [Step]) -> Int { steps.count(step => step.instruction.is_branch()) }

// A cycle from the cache relies on this: it doesn't count branches, or look for `halt`.
pub spec fn fits_in_trace(steps: [Step], config: Config) -> Bool {
  steps.size <= config.width
    and branches_in(steps) <= config.branches
    and every step in steps { step.instruction.op is not :halt }
}

pub fn FillUnit.new(rule: Rule?, config: Config) -> FillUnit { FillUnit { rule, config } }

// Begins a trace at the next step that's added, unless one is already being built.
pub fn FillUnit.start(edit self) {
  if @state is :idle and @rule is not none { @state = :collecting }
}

fn FillUnit.is_collecting(self) -> Bool { @state is :collecting }

// Adds a completed instruction to the trace, if one is being collected.
pub fn FillUnit.add(edit self, step: Step) {
  proved require step.instruction.op is not :halt
  claim @steps == old @steps or @steps == old @steps + [step]

  if @is_collecting() and @rule is some(rule) {
    @steps.push(step)
    @has_word[step.address / 4] = true
    @branches += Int(step.instruction.is_branch())
    is_full = @steps.size >= @config.width or @branches >= @config.branches
    if is_full or rule.ends_trace(step, @steps.size, @config.width) { @state = :finished }
  }
}

pub fn FillUnit.add_all(edit self, steps: [Step]) {
  proved require every step in steps { step.instruction.op is not :halt }
  claim every step in @steps { (old @steps).has(step) or steps.has(step) }

  if not @is_collecting() { return }
  for step in steps { @add(step) }
}

// Gives up the trace if it contains the word at this address.
pub fn FillUnit.invalidate(edit self, address: Address) {
  claim @steps == if contains(old @steps, address) { [] } else { old @steps }

  if @has_word[address / 4] { @reset() }
}

pub fn FillUnit.take_finished(edit self) -> Trace? {
  claim never panics
  claim if result is some(trace) {
    trace == old @steps and @steps == []
  } else {
    @steps == old @steps
  }

  if @state is not :finished { return none }
  trace = Trace.of(copy @steps) else panic("only adding a step finishes a trace")
  @reset()
  trace
}

fn FillUnit.reset(edit self) {
  for at, step in @steps {
    invariant every address: Address {
      @has_word[address / 4] == (contains(@steps, address) and not contains(@steps[..at], address))
    }

    @has_word[step.address / 4] = false
  }

  @state = :idle
  @steps.clear()
  @branches = 0
}
