// Runs a program one fetch cycle at a time, and counts what the fetch unit supplied. The
// instructions that come from a trace are run as they were stored, without reading memory again.
//
// To follow one cycle, start at `Processor.cycle` and read down. It supplies instructions from
// memory or from a trace, stores the trace that they finished, if any, and counts what it did. The
// terms that the claims use are in processor_specs.stet.
part processor_specs

import ./backend { Backend }
import ./cache { Cache, Place }
import ./config { Config, Penalty, Prediction }
import ./counts { Counts, Cycle, Outcome }
import ./fill { FillUnit, fits_in_trace }
import ./guesses { guesses_on, last_verdict, trained_on }
import ./isa { Address, Step }
import ./machine { Effect, Image, Machine, next_address }
import ./plain { Completion }
import ./predictor { Predictor }
import ./rules { Rule }
import ./scoreboard { Scoreboard }
import ./trace { Trace, contains }

must only panic explicitly

pub type Processor {
  pub readonly backend: Backend,
  pub readonly cache: Cache,
  fill: FillUnit,
  predictor: Predictor,
  config: Config,
  pub readonly counts: Counts = Counts {},
  pub readonly scoreboard: Scoreboard = Scoreboard(),
}
  // No instruction in the cache, or in the trace that's being built, has been written since it ran.
  claim is_up_to_date(@cache, @fill, @backend)

  // The cache has no more traces than were configured, and no longer ones. It has the same locks.
  claim keeps_to(@config, @cache, @fill)
  claim every method { @config == old @config and @fill.rule == old @fill.rule }

  // Each completed instruction is reported once, in order, and counted once.
  claim @backend.reported == @backend.completed
  claim @counts.instructions == @backend.completed.size
  claim @backend.limit == @config.limit and @has_room_for(0)

  // The guesses depend only on the instructions that completed, and not on how they were fetched.
  claim has_followed(@predictor, @scoreboard, @backend.completed, @backend.machine.pc)
  claim every method { @predictor.settings == old @predictor.settings }

  // Each wrong guess costs the penalty once, and nothing else loses a cycle.
  claim @counts.lost == @predictor.settings.penalty * @scoreboard.wrong

// With no rule, the cache is off.
pub fn Processor.new(
  image: Image,
  config: Config,
  rule: Rule?,
  prediction: Prediction = Prediction {},
) -> Processor {
  claim result.is_loaded_with(image, config, rule, prediction)
  claim result.backend.completed == [] and result.is_settled()

  Processor {
    backend: Backend(Machine(image), config.limit),
    cache: Cache(config.sets, config.ways, config.locked_addresses()),
    fill: FillUnit(rule, config),
    predictor: Predictor(prediction),
    config,
  }
}

// Runs until the program stops, and calls `on_complete` for each instruction that completes.
pub fn Processor.run(edit self, on_complete: fn(Step, Effect)) {
  proved require @is_settled()
  claim @backend.stop is not none and @has_same_program(old self)

  while @backend.stop is none { _ = @cycle(on_complete) }
}

// A fetch whose first instruction faults has supplied nothing, and isn't counted as a cycle.
pub inline fn Processor.cycle(edit self, on_complete: fn(Step, Effect)) -> Cycle {
  proved require @backend.can_continue()
  claim @is_settled() and @has_same_program(old self)

  // It supplies something unless the run stops, and the counts say what it did.
  claim result.supplied == @backend.completed.size - old @backend.completed.size
  claim result.supplied <= @config.width
  claim if result.supplied == 0 {
    @backend.stop is not none and @counts == old @counts
  } else {
    @counts.has_added(old @counts, result, @cache.census)
  }

  // A wrong guess ends its cycle.
  claim @has_charged(old self, result)

  // It's a miss exactly when no trace starts at the program counter.
  claim (result.outcome is :miss) == (old @cache).has_none_from(old @backend.machine.pc)

  // Its writes remove every trace that has their bytes, and no other. The only other changes are
  // that one trace may be built, and one evicted for it.
  claim every trace: Trace {
    if is_untouched(trace, old self, @backend.completed) {
      @cache.has(trace) or (@cache.evicted > old @cache.evicted and @cache.last_evicted == trace)
    } else {
      not @cache.has(trace) or (@cache.built > old @cache.built and @cache.last_built == trace)
    }
  }

  // A locked trace is never evicted: only a write to its own bytes removes it.
  claim every trace: Trace {
    if is_locked(@config, trace[0].address) and is_untouched(trace, old self, @backend.completed) {
      @cache.has(trace)
    }
  }

  // Passing a constant gives the perfect predictor its own copy of the loops, with no test in them.
  cycle = if @predictor.is_guessing() {
    @supply(true, on_complete)
  } else {
    @supply(false, on_complete)
  }

  @store_finished_trace()
  if cycle.supplied > 0 { @counts.add_cycle(cycle, @cache.census) }
  if @backend.stop is none and @config.limit == @counts.instructions { @backend.stop_at_limit() }
  cycle
}

inline fn Processor.supply(edit self, is_guessing: Bool, on_complete: fn(Step, Effect)) -> Cycle {
  proved require @backend.can_continue() and is_guessing == @predictor.is_guessing()
  claim @has_supplied(old self, result, (old self).room())
  claim (result.outcome is :miss) == (old @cache).has_none_from(old @backend.machine.pc)

  if @cache.find(@backend.machine.pc) is some(place) {
    @supply_from_cache(place, @room(), is_guessing, on_complete)
  } else {
    @supply_from_memory(@room(), is_guessing, on_complete)
  }
}

// How many instructions the next cycle may supply.
fn Processor.room(self) -> Int {
  limit = @config.limit else return @config.width
  min(@config.width, limit - @counts.instructions)
}

// Memory supplies consecutive instructions, so it can't go past a jump or a taken branch.
inline fn Processor.supply_from_memory(
  edit self,
  room: Int,
  is_guessing: Bool,
  on_complete: fn(Step, Effect),
) -> Cycle {
  proved require @backend.stop is none and room > 0 and @has_room_for(room)
  proved require is_guessing == @predictor.is_guessing()
  claim @has_supplied(old self, result, room) and result.outcome is :miss

  @fill.start()
  var supplied: Size = 0, branches = 0, lost: Penalty? = none
  while supplied < room and branches < @config.branches {
    invariant is_up_to_date(@cache, @fill, @backend) and keeps_to(@config, @cache, @fill)
    invariant @backend.stop is none and @backend.completed.size == @counts.instructions + supplied
    invariant @backend.reported == @backend.completed
    invariant has_just_untouched(@cache, old self, @backend.completed)
    invariant has_followed(@predictor, @scoreboard, @backend.completed, @backend.machine.pc)
    invariant lost is none and @scoreboard.wrong == old @scoreboard.wrong
    invariant supplied == 0 or not is_last_wrong(@predictor.settings, @backend)

    step = @backend.fetch() else break
    effect = @backend.complete(step, on_complete) else break
    supplied += 1
    branches += Int(step.instruction.is_branch())
    if is_guessing and mispredicts(edit @predictor, edit @scoreboard, step, @backend) {
      lost = @predictor.settings.penalty
    }

    if effect is :halted { break }

    // A store may overwrite itself, so it's added first.
    @fill.add(step)
    if effect is :stored(address) { invalidate(edit @cache, edit @fill, address) }
    if lost is not none or @backend.machine.pc != next_address(step.address) { break }
  }

  prove is_up_to_date(@cache, @fill, @backend)
  @counts.add_instructions(supplied)
  @counts.add_lost(lost)
  Cycle { outcome: :miss, supplied, lost }
}

// Runs the trace at `first` for as long as it agrees with the real path, and no guess is wrong.
// Where it doesn't agree, another trace that does takes over. Every guess so far was right, so
// that has the same result as having chosen that one from the start.
inline fn Processor.supply_from_cache(
  edit self,
  first: Place,
  room: Int,
  is_guessing: Bool,
  on_complete: fn(Step, Effect),
) -> Cycle {
  proved require @cache.is_filled(first) and @cache.trace(first)[0].address == @backend.machine.pc
  proved require @backend.stop is none and room > 0 and @has_room_for(room)
  proved require is_guessing == @predictor.is_guessing()
  claim @has_supplied(old self, result, room) and result.outcome is not :miss

  var place = first, trace = @cache.trace(first), used: Size = 0
  var overwritten: Address? = none, has_left_path = false, lost: Penalty? = none
  while used < trace.size and used < room {
    invariant is_up_to_date(@cache, @fill, @backend) and keeps_to(@config, @cache, @fill)
    invariant @cache.is_filled(place) and trace == @cache.trace(place) and overwritten is none
    invariant used > 0 or trace[0].address == @backend.machine.pc
    invariant are_fresh(trace, @backend) and fits_in_trace(trace, @config)
    invariant @backend.stop is none and @backend.completed.size == @counts.instructions + used
    invariant @backend.reported == @backend.completed
    invariant has_just_untouched(@cache, old self, @backend.completed)
    invariant has_followed(@predictor, @scoreboard, @backend.completed, @backend.machine.pc)
    invariant lost is none and @scoreboard.wrong == old @scoreboard.wrong
    invariant used == 0 or not is_last_wrong(@predictor.settings, @backend)

    if trace[used].address != @backend.machine.pc {
      place = @cache.find_other_path(place, used, @backend.machine.pc) else {
        has_left_path = true
        break
      }

      trace = @cache.trace(place)
    }

    step = trace[used]
    prove step.instruction.op is not :halt and @backend.is_fresh(step)
    effect = @backend.complete(step, on_complete) else break
    prove @backend.stop is none and @backend.reported == @backend.completed
    spec written: Address? = if effect is :stored(address) { address } else { none }
    prove are_fresh_except(@fill.steps, @backend, written)

    used += 1
    if is_guessing and mispredicts(edit @predictor, edit @scoreboard, step, @backend) {
      lost = @predictor.settings.penalty
    }

    if effect is :stored(address) {
      // The rest of this trace may now be out of date, so a write to cached code ends the cycle.
      if @cache.holds(address) {
        overwritten = address
        break
      }

      @fill.invalidate(address)
    }

    if lost is not none { break }
  }

  prove are_fresh_except(@fill.steps, @backend, overwritten)
  prove every other: Trace {
    if @cache.has(other) { are_fresh_except(other, @backend, overwritten) }
  }

  prove are_fresh_except(trace, @backend, overwritten)
  prove @backend.run().is_plain(@backend.start, @backend.limit)

  // The path that no trace had becomes a new one, which repeats the steps that were used.
  if has_left_path { @fill.start() }
  @fill.add_all(trace[..used])
  prove are_fresh_except(@fill.steps, @backend, overwritten)

  outcome: Outcome = if used == trace.size { :hit } else { :partial }
  @cache.mark_used(place)
  if overwritten is some(address) { invalidate(edit @cache, edit @fill, address) }
  @counts.add_instructions(used)
  @counts.add_lost(lost)
  Cycle { outcome, supplied: used, lost }
}

// Tells the predictor where the step that just completed went. Returns whether it guessed wrong.
inline fn mispredicts(
  edit predictor: Predictor,
  edit scoreboard: Scoreboard,
  step: Step,
  backend: Backend,
) -> Bool {
  proved require predictor.is_guessing() and backend.completed.last()?.step == step
  proved require has_followed(
    predictor,
    scoreboard,
    backend.completed[..backend.completed.size - 1],
    step.address,
  )
  claim has_followed(predictor, scoreboard, backend.completed, backend.machine.pc)
  claim result == is_last_wrong(predictor.settings, backend)
  claim scoreboard.wrong == old scoreboard.wrong + Int(result)
  claim predictor.settings == old predictor.settings

  next = backend.machine.pc
  verdict = predictor.judge(step, next)
  predictor.learn(step, next)
  scoreboard.record(step, verdict)
  verdict is :wrong
}

fn invalidate(edit cache: Cache, edit fill: FillUnit, address: Address) {
  claim every trace: Trace {
    cache.has(trace) == ((old cache).has(trace) and not contains(trace, address))
  }

  claim every step in fill.steps { (old fill.steps).has(step) and step.address != address }

  cache.invalidate(address)
  fill.invalidate(address)
}

fn Processor.store_finished_trace(edit self) {
  if @fill.take_finished() is some(trace) { @cache.insert(trace) }
}
