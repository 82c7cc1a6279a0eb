import ./assembler
import ./config { Lock, SetCount }
import ./fetch_model { Model, ModelCycle }
import ./guess_model { Choices }
import ./reference
import ./setups { Hardware, Setup, limit }

// Each cycle's outcome and size, followed by anything that it printed, and the cycles that it lost.
fn story(
  source: Str,
  rule: Rule?,
  config: Config = Config {},
  prediction: Prediction = Prediction {},
) -> Text {
  var processor = Processor(assembler.assemble(source).image, config, rule, prediction)
  var cycles = List<Text>()
  while processor.backend.stop is none {
    var printed = ""
    cycle = processor.cycle((_, effect) => {
      if effect is :output(value) { printed.add(" ={value}") }
    })

    if cycle.lost is some(lost) { printed.add(" lost {lost}") }
    cycles.push("{cycle.outcome.name} {cycle.supplied}{printed}")
  }

  cycles.join(", ")
}

const countdown = """
         li   r1, 3
  again: addi r1, r1, -1
         bne  r1, r0, again
         out  r1
         halt
  """

test "memory supplies instructions as far as the next taken branch" {
  expect story(countdown, none) == "miss 3, miss 2, miss 4 =0"
}

test "a cycle is limited in width and in branches" {
  expect story(countdown, none, Config { width: 2 }) == "miss 2, miss 1, miss 2, miss 2, miss 2 =0"
  expect story(countdown, none, Config { branches: 1 }) == "miss 3, miss 2, miss 2, miss 2 =0"
}

test "a jump to the next instruction doesn't end a cycle" {
  expect story("jmp 4\nhalt", none) == "miss 2"
}

// Why a run without a cache stops, and how many instructions and cycles it counts.
fn ending(source: Str, config: Config = Config {}) -> (machine.Stop?, Int, Int) {
  var processor = Processor(assembler.assemble(source).image, config, none)
  processor.run((_, _) => {})
  (processor.backend.stop, processor.counts.instructions, processor.counts.cycles())
}

test "the limit stops a run in the middle of a cycle, unless the program halts there" {
  expect ending(countdown, Config { limit: 4 }) == (:limit_reached, 4, 2)
  expect ending(countdown, Config { limit: 9 }) == (:halted, 9, 3)
}

test "an instruction that faults isn't counted" {
  expect ending("li r1, 1\ndiv r1, r1, r0") == (:faulted(:division_by_zero), 1, 1)
  expect ending("jmp 8") == (:faulted(:illegal_instruction(0)), 1, 1)
  expect ending("") == (:faulted(:illegal_instruction(0)), 0, 0)
}

test "a trace crosses taken branches, and is used only as far as the real path follows it" {
  source = """
           li   r1, 11
    again: addi r1, r1, -1
           bne  r1, r0, again
           out  r1
           halt
    """

  // The first trace starts at `li`, and the second has three turns of the loop.
  expect story(source, :full)
    == "miss 3, miss 2, miss 2, miss 2, miss 2, miss 2, hit 6, partial 4, miss 2 =0"
}

const alternating = """
  again: xor  r1, r1, r2
         beq  r1, r0, even
         out  r1
  even:  li   r2, 1
         jmp  again
  """

test "a partial match builds a second trace from the same address" {
  expect story(alternating, :loops, Config { limit: 27 })
    == "miss 2, miss 2, partial 2, miss 3 =1, hit 4, hit 5 =1, hit 4, hit 5 =1"
}

test "with one way, two paths keep replacing each other" {
  expect story(alternating, :loops, Config { ways: 1, limit: 18 })
    == "miss 2, miss 2, partial 2, miss 3 =1, partial 2, miss 2, partial 2, miss 3 =1"
}

test "with one way and a lock, the first path stays" {
  expect story(alternating, :loops, Config { ways: 1, locks: [Lock { address: 0 }], limit: 18 })
    == "miss 2, miss 2, partial 2, miss 3 =1, hit 4, partial 2, miss 3 =1"
}

test "a trace that rewrites its own next instruction stops there" {
  source = """
    again: addi r1, r1, 1
           sb   r1, 0(r3)
    patch: li   r2, 0
           out  r2
           beq  r4, r0, first
           li   r3, patch + 2
    first: li   r4, 1
           jmp  again
    """
  expect story("li r3, 1000\njmp again\n" + source, :loops, Config { limit: 32 })
    == "miss 7 =0, miss 2, miss 8 =0, partial 2, miss 6 =3, miss 7 =4"
}

test "a store that overwrites itself is never cached" {
  source = "li r1, 1\njmp self\nhalt\nself: sw r1, self(r0)\njmp self"
  expect story(source, :blocks) == "miss 2, miss 2, miss 1"
}

test "a write removes a trace even if it leaves the bytes as they were" {
  source = """
    again: lw  r1, data(r0)
           sw  r1, data(r0)
           jmp data
           halt
    data:  jmp again
    """
  expect story(source, :blocks, Config { limit: 12 })
    == "miss 3, miss 1, partial 2, miss 1, miss 1, partial 2, hit 1, miss 1"
}

test "an instruction in a trace can fault" {
  source = "li r1, 4\nagain: addi r1, r1, -1\ndiv r2, r1, r1\njmp again"
  expect story(source, :loops) == "miss 4, miss 3, hit 3, partial 1"
}

test "a fault at any place in a trace ends the cycle as the slow model says" {
  faulting = each("div r2, r1, r1", "lw r2, 0(r3)", "jr r3")
  source = """
           li   r1, 9
    again: addi r1, r1, -1
           addi r3, r1, -1
           shr  r3, r3, 31
           addi r3, r3, last
           {faulting}
    last:  jmp  again
    """
  (image, config) = (assembler.assemble(source).image, Config { width: each(1..=7), limit })
  processor = expect_as_modeled(Setup { image, config, rule: each(Rule.full, :loops) }).processor
  expect processor.backend.stop is some(:faulted(_)) and processor.counts.instructions == 53
}

const by_direction = Prediction { predictor: :static, penalty: 3 }

test "a wrong guess ends a cycle from memory, even where the path is consecutive" {
  expect story(countdown, none, Config {}, by_direction)
    == "miss 3, miss 2, miss 2 lost 3, miss 2 =0"
  expect story("li r15, 8\nret\nhalt", none, Config {}, Prediction { ..by_direction, penalty: 0 })
    == "miss 2 lost 0, miss 1"
}

test "the penalty is paid even if the run stops at the wrong guess" {
  expect story(countdown, none, Config { limit: 7 }, by_direction)
    == "miss 3, miss 2, miss 2 lost 3"
  expect story("li r1, 12\njr r1", none, Config {}, by_direction) == "miss 2 lost 3, miss 0"
}

test "a return that faults isn't guessed" {
  expect story("li r15, 2\nret", none, Config {}, by_direction) == "miss 1"
}

test "a wrong guess at the end of a trace is still a hit" {
  expect story(countdown, :loops, Config {}, by_direction)
    == "miss 3, miss 2, hit 2 lost 3, miss 2 =0"
}

// The first trace is built across the wrong guess at `beq`. It's then cut short at each later one,
// though it agrees with the real path.
test "a wrong guess neither starts nor ends the building of a trace" {
  source = "again: beq r0, r0, onward\nhalt\nonward: jmp again"
  expect story(source, :loops, Config { limit: 8 }, by_direction)
    == "miss 1 lost 3, miss 1, partial 1 lost 3, miss 1, partial 1 lost 3, hit 1, partial 1 lost 3, hit 1"
}

// A run that has ended, and the slow model's account of it.
data Modeled { processor: Processor, model: Model }

// Compares a run with the plain interpreter, and with the slow model of the fetch unit.
fn expect_as_modeled(setup: Setup) -> Modeled {
  execution = setup.execution()
  model = fetch_model.simulate_fetch(execution, setup.config, setup.rule, setup.prediction)
  expect_same_instructions(setup, execution)
  Modeled { processor: expect_same_cycles(setup, execution.completed, model), model }
}

fn Setup.processor(self) -> Processor { Processor(@image, @config, @rule, @prediction) }

fn expect_same_instructions(setup: Setup, expected: reference.Execution) {
  var processor = setup.processor(), completed = List<(Int, Int, Int?)>()
  processor.run((step, effect) => {
    output: Int? = if effect is :output(value) { Int(value) } else { none }
    completed.push((Int(step.address), Int(step.instruction.encode()), output))
  })

  expect completed == expected.completed.map(done => (done.address, done.word, done.output))
  is_faulted = processor.backend.stop is some(:faulted(_))
  expect expected.faulted_at == if is_faulted { Int(processor.backend.machine.pc) } else { none }
  expect processor.counts.instructions == completed.size
}

// Returns the processor after its run.
fn expect_same_cycles(setup: Setup, path: [reference.Completed], model: Model) -> Processor {
  config = setup.config

  // To stay quick, this looks only at the sets that the path selects. `held` covers the others.
  sets = Set.of(path.map(done => done.address / 4 % config.sets)).keys().sorted()
  var processor = setup.processor()
  var cycles = List<ModelCycle>()
  while processor.backend.stop is none {
    cycle = processor.cycle((_, _) => {})
    census = processor.cache.census
    cycles.push(ModelCycle {
      outcome: cycle.outcome.name,
      supplied: cycle.supplied,
      lost: cycle.lost.map(lost => Int(lost)),
      traces: checked_traces(processor.cache, sets, config),
      held: census.held,
      duplicates: census.duplicates,
    })
  }

  expect cycles == model.cycles

  // A fetch whose first instruction faults isn't counted.
  counted = cycles.filter(cycle => cycle.supplied > 0)
  expect processor.counts == Counts {
    instructions: path.size,
    hits: counted.count(cycle => cycle.outcome == "hit"),
    partial_hits: counted.count(cycle => cycle.outcome == "partial"),
    misses: counted.count(cycle => cycle.outcome == "miss"),
    lost: counted.sum(cycle => cycle.lost else 0),
    held: counted.sum(cycle => cycle.held),
    duplicates: counted.sum(cycle => cycle.duplicates),
  }

  cache = processor.cache
  expect (cache.built, cache.evicted, cache.overwritten)
    == (model.built, model.evicted, model.overwritten)
  for done in path {
    expect cache.census.peak_of(u16(done.address))?.copies == model.peaks.get(done.address)
  }

  processor
}

// The addresses in each trace of these sets, once it's checked that the cache should hold it.
fn checked_traces(cache: Cache, sets: [Int], config: Config) -> List<List<Int>> {
  var paths = List<List<Int>>()
  for set in sets {
    traces = cache.sets[set].reversed().map(stored => stored.trace)
    for trace in traces {
      // No room goes to a trace that another one makes useless, or that a cycle couldn't supply.
      expect traces.count(other => other.first_items(trace.size) == trace) == 1
      expect trace.size <= config.width
      expect trace.count(step => step.instruction.is_branch()) <= config.branches
      paths.push(trace.map(step => Int(step.address)))
    }
  }

  paths
}

test "a trace may run from the last word of memory into the first" {
  var image = List.filled(65536, u8(0))
  image.store_le32(0, 0xfffc_0018)       // jmp 0xfffc
  image.store_le32(0xfffc, 0x0001_110c)  // addi r1, r1, 1
  config = Config { sets: each(1, 64, 16384), limit: 100 }
  _ = expect_as_modeled(Setup { image, config, rule: :full })
}

test "any bytes run as the models say" (image: Image, rule: Rule?) {
  _ = expect_as_modeled(Setup { image, config: Config { limit }, rule })
}

// The next four tests stay apart because a slow test is given fewer inputs. As one, they'd try only
// a tenth as many plain programs.
test "a random program runs as the models say" (seed: u64, hardware: Hardware, rule: Rule?) {
  image = reference.random_program(seed)
  _ = expect_as_modeled(Setup { image, config: hardware.config(), rule })
}

type SetBits = Int where 0 <= it <= 14

test "a program that's spread over memory runs as the models say, with any number of sets" (
  seed: u64,
  hardware: Hardware,
  set_bits: SetBits,
  rule: Rule,
) {
  config = Config { ..hardware.config(), sets: 1 << set_bits }
  _ = expect_as_modeled(Setup { image: reference.scattered_program(seed), config, rule })
}

test "under every predictor, a program runs as the models say" (draw: Draw) {
  _ = expect_as_modeled(draw.setup())
}

test "with locks, a program runs as the models say" (draw: Draw, lock_seed: u64) {
  _ = expect_as_modeled(draw.setup().with_random_locks(lock_seed))
}

// A program of either kind, with any hardware, rule and predictor.
data Draw { seed: u64, hardware: Hardware, rule: Rule?, choices: Choices }

fn Draw.setup(self) -> Setup {
  // A scattered program spans all of memory, and is slow to test, so only one in four is.
  is_scattered = @seed % 4 == 3
  image = if is_scattered {
    reference.scattered_program(@seed)
  } else {
    reference.random_program(@seed)
  }

  Setup { image, config: @hardware.config(), rule: @rule, prediction: @choices.settings() }
}

// The remaining tests count what the generators reach, with fixed seeds. Without them, a change to
// a generator could leave the tests above with nothing to find.
fn sample(seed: Int, sets: SetCount = 2) -> Setup {
  image = reference.random_program(u64(seed))
  Setup { image, config: Config { sets, ways: 3, width: 8, limit }, rule: rule_for(seed) }
}

fn rule_for(seed: Int) -> Rule { Rule.all[seed % Rule.all.size] }

test "the random programs reach partial hits, evictions, overwritten traces and faults" {
  set_time_limit(120s)
  var partial_hits = 0, evicted = 0, overwritten = 0, cached_faults = 0, other_faults = 0
  for seed in 0..120 {
    processor = expect_as_modeled(sample(seed)).processor
    partial_hits += Int(processor.counts.partial_hits > 5)
    evicted += Int(processor.cache.evicted > 5)
    overwritten += Int(processor.cache.overwritten > 5)
    if processor.backend.stop is some(:faulted(_)) {
      if processor.cache.holds(processor.backend.machine.pc) {
        cached_faults += 1
      } else {
        other_faults += 1
      }
    }
  }

  expect partial_hits >= 20 and evicted >= 10 and overwritten >= 20
  expect cached_faults >= 5 and other_faults >= 5
}

test "the scattered programs overwrite traces in caches of every size" {
  set_time_limit(120s)
  set_bits = each(0..=14)

  // These traces are longer, so the programs run for longer too.
  config = Config { sets: 1 << set_bits, ways: 4, width: 24, branches: 6, limit: 2 * limit }
  var overwritten = 0
  for seed in 18 * set_bits..18 * (set_bits + 1) {
    setup = Setup { image: reference.scattered_program(u64(seed)), config, rule: rule_for(seed) }
    overwritten += expect_as_modeled(setup).processor.cache.overwritten
  }

  expect overwritten >= 5
}

test "the random programs guess wrong in hits, partial hits and misses" {
  set_time_limit(120s)
  prediction = Prediction { predictor: each(:static, :bimodal, :gshare), counters: 16, history: 3 }
  var programs = Map<Text, Int>()
  for seed in 0..36 {
    model = expect_as_modeled(Setup { ..sample(seed), prediction }).model
    wrong = model.cycles.filter(cycle => cycle.lost is not none)
    for outcome in Set.of(wrong.map(cycle => cycle.outcome)) { programs.increment(outcome) }
  }

  expect programs.size == 3 and programs.all((_, count) => count >= 5)
}

test "the random locks drop traces, leave some to evict, and lose others to writes" {
  set_time_limit(120s)
  var dropped = 0, evicted = 0, locked_overwritten = 0
  for seed in 0..60 {
    setup = sample(seed, sets: 1).with_random_locks(u64(seed))
    model = expect_as_modeled(setup).model
    locked = model.cycles.map(cycle => {
      cycle.traces.count(trace => setup.config.locks.any(lock => lock.address == trace[0]))
    })

    dropped += Int(model.dropped > 5)
    evicted += Int(model.evicted > 5 and locked.max() != 0)
    locked_overwritten += Int(not locked.is_sorted())
  }

  expect dropped >= 10 and evicted >= 10 and locked_overwritten >= 10
}
