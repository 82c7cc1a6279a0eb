// Runs one program with the cache off, and then once under each rule.
import parallel
import ./config { Config, Prediction }
import ./machine { Image }
import ./plain
import ./processor { Processor, ends_the_same, guesses_the_same }
import ./rules { Rule }

pub data Trial { rule: Rule, processor: Processor }

// Every processor has run until it stopped.
pub data Comparison {
  config: Config,
  prediction: Prediction,
  uncached: Processor,
  trials: List<Trial>,
}

// Calls `on_output` with each number that the program prints, in the run without a cache.
pub fn compare(
  image: Image,
  config: Config,
  prediction: Prediction,
  rules: [Rule],
  on_output: fn(i32),
) -> Comparison {
  claim result.config == config and result.prediction == prediction
  claim result.uncached.is_loaded_with(image, config, none, prediction)

  // Each rule is run on the hardware that was asked for, completes the same instructions, and gets
  // the same guesses wrong.
  claim result.trials.size == rules.size
  claim every at, trial in result.trials {
    trial.rule == rules[at]
      and trial.processor.is_loaded_with(image, config, trial.rule, prediction)
      and trial.processor.backend.run() == result.uncached.backend.run()
      and trial.processor.has_same_guesses(result.uncached)
  }

  var uncached = Processor(image, config, none, prediction)
  uncached.run((_, effect) => {
    if effect is :output(value) { on_output(value) }
  })

  trials = parallel.map(rules, rule => run_trial(image, config, rule, prediction, uncached))
  Comparison { config, prediction, uncached, trials }
}

fn run_trial(
  image: Image,
  config: Config,
  rule: Rule,
  prediction: Prediction,
  uncached: Processor,
) -> Trial {
  proved require uncached.is_loaded_with(image, config, none, prediction)
  proved require uncached.backend.stop is not none
  claim result.rule == rule and result.processor.is_loaded_with(image, config, rule, prediction)

  // The same instructions complete with the cache on or off: in the same order, at the same
  // addresses and with the same effects. The runs stop in the same state, for the same reason.
  claim result.processor.backend.run() == uncached.backend.run()

  claim result.processor.has_same_guesses(uncached)

  // The cache can't make a program hang.
  claim terminates

  // This does what `Processor.run` does, but that can't be proved to end, since a program may loop
  // forever. Here the run without a cache has stopped, so its length bounds this one's.
  var processor = Processor(image, config, rule, prediction)
  while processor.backend.stop is none {
    invariant processor.is_settled() and processor.has_same_program(uncached)
    decreases (
      Int(processor.backend.stop is none),
      max(uncached.counts.instructions + 1 - processor.counts.instructions, 0),
    )

    proof plain.never_passes_ending(
      processor.backend.run(),
      uncached.backend.run(),
      uncached.backend.start,
      config.limit,
    )
    _ = processor.cycle((_, _) => {})
  }

  proof ends_the_same(processor, uncached)
  proof guesses_the_same(processor, uncached)
  if not ends_alike(processor, uncached) { panic("the cache changed what the program did") }
  Trial { rule, processor }
}

// This is proved already. It's cheap to check as well, and a fault in the prover or the compiler
// then stops the command, where it might have printed figures for a run that went wrong.
fn ends_alike(first: Processor, second: Processor) -> Bool {
  first.backend.machine == second.backend.machine
    and first.backend.stop == second.backend.stop
    and first.counts.instructions == second.counts.instructions
}
