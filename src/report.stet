// Lays out a comparison as text.
import unicode { Align }
import ./comparison { Comparison, Trial }
import ./config { Config, Positive }
import ./counts { Counts }
import ./isa { address_text }
import ./processor { Processor }
import ./rankings { copies_table, wrong_guesses_table }

pub fn report(comparison: Comparison, labels: Map<Text, Int>, top: Positive) -> Text {
  if comparison.uncached.counts.instructions == 0 { return "No instruction completed.\n" }

  var sections: List<Text> = [
    heading(comparison),
    speed_table(comparison),
    copies_table(comparison.trials, labels, top),
  ]
  if wrong_guesses_table(comparison.uncached.scoreboard, labels, top) is some(wrong_guesses) {
    sections.push(wrong_guesses)
  }

  sections.join("\n")
}

fn heading(comparison: Comparison) -> Text {
  config = comparison.config
  ending = match comparison.uncached.backend.stop else panic("a comparison's runs have stopped") {
    :halted => "halted"
    :limit_reached => "was stopped"
    :faulted(_) => "faulted"
  }

  completed = comparison.uncached.counts.instructions.with_noun("instruction", "instructions")
  sets = config.sets.with_noun("set", "sets")
  ways = config.ways.with_noun("trace", "traces")
  width = config.width.with_noun("instruction", "instructions")
  branches = config.branches.with_noun("branch", "branches")
  var text = "The program {ending} after {completed}.\n"
  text.add("The cache has {sets} of {ways}, each of up to {width} and {branches}.\n")
  text.add(locks_line(config))
  text.add("{prediction_line(comparison)}\n")
  for trial in comparison.trials {
    text.add("{trial.rule.name.pad_end(7)} ends a trace {trial.rule.summary}\n")
  }

  text
}

fn locks_line(config: Config) -> Text {
  if config.locks.is_empty() { return "" }

  addresses = config.locked_addresses().keys().sorted().map(address => address_text(address))
  "Traces are locked at {addresses.join(", ")}.\n"
}

// The same guesses are wrong under every rule, so one line covers them all.
fn prediction_line(comparison: Comparison) -> Text {
  predictor = comparison.prediction.predictor
  if predictor is :perfect { return "" }

  Processor { scoreboard, counts, .. } = comparison.uncached
  wrong = scoreboard.wrong.with_commas()
  guesses = scoreboard.guesses.with_noun("guess", "guesses")
  lost = counts.lost.with_noun("cycle", "cycles")
  "The {predictor.name} predictor got {wrong} of {guesses} wrong, which lost {lost}.\n"
}

const speed_columns: List<Text> = [
  "rule", "per cycle", "gain", "hit", "partial", "miss", "held", "duplicates", "wasted", "built",
  "evicted", "overwritten",
]

const speed_legend = """
  per cycle: instructions supplied. held, duplicates: instructions in the cache, on average.
  * No other rule here is as good in both gain and duplicates, and better in one.

  """

fn speed_table(comparison: Comparison) -> Text {
  uncached = comparison.uncached.counts
  merits = comparison.trials.map(trial => Merit(trial.processor.counts, uncached))

  // The run without a cache is what the gains are measured against. It takes no star away.
  var rows: List<List<Text>> = [speed_columns, ["off", per_cycle(uncached), "1.00x"]]
  for at, trial in comparison.trials {
    has_star = not merits.any(other => other.beats(merits[at]))
    rows.push(speed_row(trial, merits[at], has_star))
  }

  alignments = List.filled_by(speed_columns.size, at => if at == 0 { Align.left } else { :right })
  "{unicode.format_table(rows, alignments)}\n{speed_legend}"
}

fn speed_row(trial: Trial, merit: Merit, has_star: Bool) -> List<Text> {
  Processor { counts, cache, .. } = trial.processor
  [
    if has_star { "{trial.rule.name} *" } else { "{trial.rule.name}" },
    per_cycle(counts),
    "{merit.gain}x",
    percent(counts.hits, counts.cycles()),
    percent(counts.partial_hits, counts.cycles()),
    percent(counts.misses, counts.cycles()),
    ratio(counts.held, counts.cycles()).to_fixed(1),
    "{merit.duplicates}",
    if counts.held == 0 { "-" } else { percent(counts.duplicates, counts.held) },
    cache.built.with_commas(),
    cache.evicted.with_commas(),
    cache.overwritten.with_commas(),
  ]
}

type Gain = Decimal(2)
type Duplicates = Decimal(1)

// The two figures that the stars go by, as they're printed.
type Merit { gain: Gain, duplicates: Duplicates }

fn Merit.new(counts: Counts, uncached: Counts) -> Merit {
  Merit {
    gain: rounded<Gain>(ratio(uncached.elapsed(), counts.elapsed())),
    duplicates: rounded<Duplicates>(ratio(counts.duplicates, counts.cycles())),
  }
}

// Whether it's as good as the other in both figures, and better in one.
fn Merit.beats(self, other: Merit) -> Bool {
  @gain >= other.gain and @duplicates <= other.duplicates and self != other
}

// This goes through `to_fixed`, so that it rounds just as the report's other figures do.
fn rounded<D: Decimal>(figure: F64) -> D {
  D.read(figure.to_fixed(D.places)) else panic("a run's figures are far below a Decimal's limit")
}

fn per_cycle(counts: Counts) -> Text { ratio(counts.instructions, counts.elapsed()).to_fixed(2) }

fn percent(part: Int, whole: Int) -> Text { "{(100.0 * ratio(part, whole)).to_fixed(1)}%" }

fn ratio(part: Int, whole: Int) -> F64 {
  require whole > 0

  F64(part) / F64(whole)
}
