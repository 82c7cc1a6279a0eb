// The terms that the processor's claims use, and what's proved from those claims. None of it runs.
part of processor

// It's between two cycles, and has stopped if it's at its limit.
pub spec fn Processor.is_settled(self) -> Bool {
  @backend.stop is not none or @backend.can_continue()
}

pub spec fn Processor.has_same_program(self, other: Processor) -> Bool {
  @backend.start == other.backend.start and @backend.limit == other.backend.limit
}

pub spec fn Processor.is_loaded_with(
  self,
  image: Image,
  config: Config,
  rule: Rule?,
  prediction: Prediction,
) -> Bool {
  @backend.start == Machine(image)
    and @config == config
    and @fill.rule == rule
    and @predictor.settings == prediction
}

pub spec fn Processor.has_same_guesses(self, other: Processor) -> Bool {
  @scoreboard.recorded == other.scoreboard.recorded and @counts.lost == other.counts.lost
}

// Two runs of one program complete the same instructions and stop in the same way, whatever their
// rules, their predictors and the sizes of their caches.
pub proof fn ends_the_same(first: Processor, second: Processor) {
  require first.has_same_program(second)
  require first.backend.stop is not none and second.backend.stop is not none
  claim first.backend.run() == second.backend.run()

  plain.one_ending(
    first.backend.run(),
    second.backend.run(),
    first.backend.start,
    first.backend.limit,
  )
}

// With one predictor, they also make the same guesses, get the same ones wrong and lose as much.
pub proof fn guesses_the_same(first: Processor, second: Processor) {
  require first.has_same_program(second) and first.predictor.settings == second.predictor.settings
  require first.backend.stop is not none and second.backend.stop is not none
  claim first.has_same_guesses(second)

  ends_the_same(first, second)
}

// A claim can't name a callback's calls, so this passes one that lists them. It's only here to
// be proved.
pub fn Processor.calls_in_cycle(edit self, edit listed: List<Completion>) {
  proved require @backend.can_continue() and listed == @backend.reported

  // A cycle calls `on_complete` once for each instruction that completes, in order, and no more.
  claim listed == @backend.reported and listed == @backend.completed

  _ = @cycle((step, effect) => {
    spec before = listed
    listed.push(Completion { step, effect })

    // This puts it as the back end does. Without it, the search is long and often fails.
    prove listed == before + [Completion { step, effect }]
  })
}

spec fn is_up_to_date(cache: Cache, fill: FillUnit, backend: Backend) -> Bool {
  are_fresh(fill.steps, backend) and every trace: Trace {
    if cache.has(trace) { are_fresh(trace, backend) }
  }
}

spec fn are_fresh(steps: [Step], backend: Backend) -> Bool {
  every step in steps { backend.is_fresh(step) }
}

spec fn are_fresh_except(steps: [Step], backend: Backend, written: Address?) -> Bool {
  every step in steps { backend.is_fresh(step) or written == step.address }
}

spec fn keeps_to(config: Config, cache: Cache, fill: FillUnit) -> Bool {
  cache.sets.size == config.sets
    and cache.ways == config.ways
    and (every address: Address { cache.locked.has(address) == is_locked(config, address) })
    and fill.config == config
    and every trace: Trace {
      if cache.has(trace) { fits_in_trace(trace, config) }
    }
}

spec fn is_locked(config: Config, start: Address) -> Bool {
  any lock in config.locks { lock.address == start }
}

spec fn Processor.has_room_for(self, more: Int) -> Bool {
  if @config.limit is some(limit) { @counts.instructions + more <= limit }
}

spec fn has_followed(
  predictor: Predictor,
  scoreboard: Scoreboard,
  path: [Completion],
  next: Address,
) -> Bool {
  scoreboard.recorded == guesses_on(predictor.settings, path, next)
    and (not predictor.is_guessing()
      or identical(predictor, trained_on(predictor.settings, path, next)))
}

// What's true after a cycle's instructions have completed, wherever they came from.
spec fn Processor.has_supplied(self, before: Processor, cycle: Cycle, room: Int) -> Bool {
  supplied = cycle.supplied
  @has_same_program(before)
    and supplied <= room
    and (supplied > 0 or @backend.stop is not none)
    and @counts.instructions == before.counts.instructions + supplied
    and @counts.lost == before.counts.lost + (cycle.lost else 0)
    and @has_charged(before, cycle)
    and has_just_untouched(@cache, before, @backend.completed)
    and @cache.built == before.cache.built
    and @cache.evicted == before.cache.evicted
}

// Whether the cycle lost the penalty just if its last guess was wrong, and had no other wrong one.
spec fn Processor.has_charged(self, before: Processor, cycle: Cycle) -> Bool {
  is_wrong = cycle.supplied > 0 and is_last_wrong(@predictor.settings, @backend)
  cycle.lost == (if is_wrong { @predictor.settings.penalty } else { none })
    and @scoreboard.wrong == before.scoreboard.wrong + Int(is_wrong)
}

spec fn is_last_wrong(settings: Prediction, backend: Backend) -> Bool {
  last_verdict(settings, backend.completed, backend.machine.pc) is :wrong
}

spec fn has_just_untouched(cache: Cache, before: Processor, completed: [Completion]) -> Bool {
  every trace: Trace { cache.has(trace) == is_untouched(trace, before, completed) }
}

// Whether the trace was in the cache `before`, and no instruction since then has written to it.
spec fn is_untouched(trace: Trace, before: Processor, completed: [Completion]) -> Bool {
  before.cache.has(trace) and not is_written(trace, completed, before.counts.instructions)
}

// Whether any of these instructions, after the first `skipped`, wrote to a word of the trace.
spec fn is_written(trace: Trace, completed: [Completion], skipped: Int) -> Bool {
  last = completed.last() else return false
  if completed.size <= skipped { return false }
  if last.effect is :stored(address) and contains(trace, address) { return true }
  is_written(trace, completed[..completed.size - 1], skipped)
}
