// A slow model of the fetch unit, written from README.md. It's given the whole path in advance, and
// keeps its traces in one list of addresses. It shares no code with the emulator.
import ./config { Config, Prediction }
import ./guess_model
import ./reference { Completed, Execution }
import ./rules { Rule }

// A cycle, and the state of the cache after it. The traces are by set, and then most recent first.
pub data ModelCycle {
  outcome: Text,
  supplied: Int,
  lost: Int?,  // The penalty, if it ended at a wrong guess.
  traces: List<List<Int>>,
  held: Int,
  duplicates: Int,
}

pub data Model {
  config: Config,
  rule: Rule?,
  penalty: Int,
  traces: List<List<Int>> = [],  // The least recently used is first.
  filling: List<Completed>? = none,
  cycles: List<ModelCycle> = [],
  peaks: Map<Int, Int> = Map(),
  built: Int = 0,
  evicted: Int = 0,
  overwritten: Int = 0,
  dropped: Int = 0,
}

// A faulting instruction is on the path, and is fetched like any other, but is never supplied.
const faulting_word = 0

pub fn simulate_fetch(
  execution: Execution,
  config: Config,
  rule: Rule?,
  prediction: Prediction = Prediction {},
) -> Model {
  var path = copy execution.completed
  if execution.faulted_at is some(address) {
    path.push(Completed { address, word: faulting_word, next: address, written: [], output: none })
  }

  guesses = guess_model.wrong_guesses(execution.completed, prediction)
  var model = Model { config, rule, penalty: prediction.penalty }, at = 0
  while at < path.size {
    // The fetch unit can't see past a wrong guess.
    wrong = guesses[at..].first_items(config.width).find_where(is_wrong => is_wrong == true)
    visible = if wrong is some(last) { last + 1 } else { config.width }
    at += model.cycle(path[at..].first_items(visible), wrong)
  }

  model
}

fn is_branch(done: Completed) -> Bool { done.word % 256 is 20..=23 }

fn is_written(trace: [Int], done: Completed) -> Bool {
  trace.any(address => done.written.any(byte => address <= byte < address + 4))
}

fn agreement(trace: [Int], ahead: [Completed]) -> Int {
  var size = 0
  while size < trace.size and size < ahead.size and trace[size] == ahead[size].address { size += 1 }
  size
}

fn Model.set_of(self, trace: [Int]) -> Int { trace[0] / 4 % @config.sets }

fn Model.is_finished(self, trace: [Completed]) -> Bool {
  last = trace.last() else return false
  if trace.size == @config.width or trace.count(is_branch) == @config.branches { return true }

  opcode = last.word % 256
  is_loop = opcode is 20..=24 and last.word / 65536 <= last.address
  match @rule else panic("there are no traces without a rule") {
    :full => false
    :half => opcode >= 20 and trace.size >= @config.width.ceil_div(2)
    :loops => is_loop
    :calls => opcode >= 25
    :both => is_loop or opcode >= 25
    :blocks => opcode >= 20
  }
}

// Returns how many of the instructions ahead were fetched. `wrong` is the one that's guessed wrong.
fn Model.cycle(edit self, ahead: [Completed], wrong: Int?) -> Int {
  // A write to cached code ends a cycle that comes from the cache.
  first_write = ahead.find_where(done => @traces.any(trace => is_written(trace, done)))
  usable = ahead.first_items((first_write else ahead.size) + 1)
  matched = @traces.map(trace => agreement(trace, usable)).max() else 0

  var fetched = matched, outcome = "miss", is_new_path = false
  if matched > 0 {
    best = @traces.find_last_where(trace => agreement(trace, usable) == matched) else panic("found")
    is_whole = matched == @traces[best].size and ahead[matched - 1].word != faulting_word
    outcome = if is_whole { "hit" } else { "partial" }
    is_new_path = outcome == "partial" and matched < usable.size
    @traces.push(@traces.remove(best))
  } else {
    fetched = 1
    while fetched < ahead.size
        and ahead[..fetched].count(is_branch) < @config.branches
        and ahead[fetched].address == (ahead[fetched - 1].address + 4) % 65536 {
      fetched += 1
    }

    if @filling is none and @rule is not none { @filling = [] }
  }

  supplied = ahead[..fetched].count(done => done.word != faulting_word)
  for done in ahead[..supplied] { @complete(done) }
  if is_new_path and @filling is none { @filling = copy ahead[..supplied] }
  @store_finished_trace()

  held = @traces.flat_map(trace => trace)
  for address in held {
    @peaks[address] = max(@peaks.get(address) else 0, held.count(other => other == address))
  }

  duplicates = held.size - Set.of(held).size
  traces = @traces.reversed().sorted_by(trace => @set_of(trace))
  lost: Int? = if wrong == supplied - 1 { @penalty } else { none }
  @cycles.push(ModelCycle { outcome, supplied, lost, traces, held: held.size, duplicates })
  fetched
}

fn Model.complete(edit self, done: Completed) {
  @overwritten += @traces.count(trace => is_written(trace, done))
  @traces.retain(trace => not is_written(trace, done))

  var trace = copy (@filling else return)
  if done.word != 1 and not @is_finished(trace) { trace.push(done) }
  @filling = if is_written(trace.map(step => step.address), done) { none } else { trace }
}

fn Model.store_finished_trace(edit self) {
  steps = @filling else return
  if not @is_finished(steps) { return }

  trace = steps.map(step => step.address)
  @filling = none
  rivals = @traces.filter(other => @set_of(other) == @set_of(trace))
  if rivals.size == @config.ways {
    unlocked = rivals.filter(other => @config.locks.all(lock => lock.address != other[0]))
    if unlocked.is_empty() {
      @dropped += 1
      return
    }

    @traces.retain(other => other != unlocked[0])
    @evicted += 1
  }

  @traces.push(trace)
  @built += 1
}
