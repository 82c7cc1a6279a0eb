// Lays out a comparison as text.
import unicode { Align }
import ./comparison { Comparison, Trial }
import ./config { Config, Positive }
import ./copies { copies_table }
import ./counts { Counts }
import ./isa { address_text, memory_bytes }
import ./listing { Listing, Row }
import ./processor { Processor }
import ./scoreboard { Score, Scoreboard }

pub fn report(comparison: Comparison, labels: Map<Text, Int>, top: Positive) -> Text {
  if comparison.uncached.counts.instructions == 0 { return "No instruction completed.\n" }
  "{heading(comparison)}\n{speed_table(comparison)}\n"
    + copies_table(comparison.trials, labels, top)
    + wrong_guesses_table(comparison.uncached.scoreboard, labels, top)
}

fn heading(comparison: Comparison) -> Text {
  config = comparison.config
  ending = match comparison.uncached.backend.stop else panic("a comparison's runs have stopped") {
    :halted => "halted"
    :limit_reached => "was stopped"
    :faulted(_) => "faulted"
  }

  completed = comparison.uncached.counts.instructions.with_noun("instruction", "instructions")
  sets = config.sets.with_noun("set", "sets")
  ways = config.ways.with_noun("trace", "traces")
  width = config.width.with_noun("instruction", "instructions")
  branches = config.branches.with_noun("branch", "branches")
  var text = "The program {ending} after {completed}.\n"
  text.add("The cache has {sets} of {ways}, each of up to {width} and {branches}.\n")
  text.add(locks_line(config))
  text.add("{prediction_line(comparison)}\n")
  for trial in comparison.trials {
    text.add("{trial.rule.name.pad_end(7)} ends a trace {trial.rule.summary}\n")
  }

  text
}

fn locks_line(config: Config) -> Text {
  if config.locks.is_empty() { return "" }

  addresses = config.locked_addresses().keys().sorted().map(address => address_text(address))
  "Traces are locked at {addresses.join(", ")}.\n"
}

// The same guesses are wrong under every rule, so one line covers them all.
fn prediction_line(comparison: Comparison) -> Text {
  predictor = comparison.prediction.predictor
  if predictor is :perfect { return "" }

  Processor { scoreboard, counts, .. } = comparison.uncached
  wrong = scoreboard.wrong.with_commas()
  guesses = scoreboard.guesses.with_noun("guess", "guesses")
  lost = counts.lost.with_noun("cycle", "cycles")
  "The {predictor.name} predictor got {wrong} of {guesses} wrong, which lost {lost}.\n"
}

const speed_columns: List<Text> = [
  "rule", "per cycle", "gain", "hit", "partial", "miss", "held", "duplicates", "wasted", "built",
  "evicted", "overwritten",
]

const speed_legend = """
  per cycle: instructions supplied. held, duplicates: instructions in the cache, on average.
  * No other rule here is as good in both gain and duplicates, and better in one.

  """

fn speed_table(comparison: Comparison) -> Text {
  uncached = comparison.uncached.counts
  var rows: List<List<Text>> = [
    speed_columns,
    ["off", per_cycle(uncached), gain(uncached, uncached)],
  ]
  for trial in comparison.trials { rows.push(speed_row(trial, comparison)) }

  alignments = List.filled_by(speed_columns.size, at => if at == 0 { Align.left } else { :right })
  "{unicode.format_table(rows, alignments)}\n{speed_legend}"
}

fn speed_row(trial: Trial, comparison: Comparison) -> List<Text> {
  Processor { counts, cache, .. } = trial.processor
  is_beaten = comparison.trials.any(other => beats(other.processor.counts, counts))
  [
    if is_beaten { "{trial.rule.name}" } else { "{trial.rule.name} *" },
    per_cycle(counts),
    gain(counts, comparison.uncached.counts),
    percent(counts.hits, counts.cycles()),
    percent(counts.partial_hits, counts.cycles()),
    percent(counts.misses, counts.cycles()),
    ratio(counts.held, counts.cycles()).to_fixed(1),
    ratio(counts.duplicates, counts.cycles()).to_fixed(1),
    if counts.held == 0 { "-" } else { percent(counts.duplicates, counts.held) },
    cache.built.with_commas(),
    cache.evicted.with_commas(),
    cache.overwritten.with_commas(),
  ]
}

// Whether `first` is no worse in cycles or in average duplicates, and better in one of them.
fn beats(first: Counts, second: Counts) -> Bool {
  (first_cycles, second_cycles) = (first.elapsed(), second.elapsed())
  first_waste = i128(first.duplicates) * second.cycles()
  second_waste = i128(second.duplicates) * first.cycles()
  first_cycles <= second_cycles
    and first_waste <= second_waste
    and (first_cycles < second_cycles or first_waste < second_waste)
}

fn wrong_guesses_table(scoreboard: Scoreboard, labels: Map<Text, Int>, top: Positive) -> Text {
  if scoreboard.wrong == 0 { return "" }

  var rows = List<Row>()
  for at in 0..memory_bytes by 4 {
    address = u16(at)
    Score { guesses, wrong, last_wrong } = scoreboard.score_of(address)
    instruction = last_wrong else continue
    rows.push(Row { address, instruction, figures: [guesses, wrong], score: wrong })
  }

  columns: List<Text> = ["guesses", "wrong"]
  listing = Listing { title: "Most wrong guesses", adjective: "mispredicted", columns, rows }
  "\n{listing.format(labels, top)}"
}

fn per_cycle(counts: Counts) -> Text { ratio(counts.instructions, counts.elapsed()).to_fixed(2) }

fn gain(counts: Counts, uncached: Counts) -> Text {
  "{ratio(uncached.elapsed(), counts.elapsed()).to_fixed(2)}x"
}

fn percent(part: Int, whole: Int) -> Text { "{(100.0 * ratio(part, whole)).to_fixed(1)}%" }

fn ratio(part: Int, whole: Int) -> F64 {
  require whole > 0

  F64(part) / F64(whole)
}
