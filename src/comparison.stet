// Runs one program with the cache off, and then once under each rule.
import parallel
import ./config { Config }
import ./machine { Image }
import ./processor { Processor }
import ./rules { Rule }

pub data Trial { rule: Rule, processor: Processor }

// Every processor has run until it stopped.
pub data Comparison { config: Config, uncached: Processor, trials: List<Trial> }

// Calls `on_output` with each number that the program prints, in the run without a cache.
pub fn compare(image: Image, config: Config, rules: [Rule], on_output: fn(i32)) -> Comparison {
  var uncached = Processor(image, config, none)
  uncached.run((_, effect) => {
    if effect is :output(value) { on_output(value) }
  })

  trials = parallel.map(rules, rule => run_trial(image, config, rule))
  for trial in trials {
    if not ends_alike(trial.processor, uncached) { panic("the cache changed what the program did") }
  }

  Comparison { config, uncached, trials }
}

fn run_trial(image: Image, config: Config, rule: Rule) -> Trial {
  var processor = Processor(image, config, rule)
  processor.run((_, _) => {})
  Trial { rule, processor }
}

fn ends_alike(first: Processor, second: Processor) -> Bool {
  first.machine == second.machine
    and first.stop == second.stop
    and first.counts.instructions == second.counts.instructions
}
