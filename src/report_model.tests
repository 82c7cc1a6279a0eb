// A slow model of the report's figures, written from README.md. It works them out from what the
// other models say happened, and shares no code with the report.
import ./config { Prediction }
import ./fetch_model { Model, ModelCycle }
import ./guess_model
import ./isa
import ./reference { Completed }

// A rule's row of the table of speeds, from "per cycle" on.
pub fn speed_figures(model: Model, uncached: Model) -> List<Text> {
  cycles = counted(model)
  size = F64(cycles.size)
  held = F64(cycles.sum(cycle => cycle.held))
  duplicates = F64(cycles.sum(cycle => cycle.duplicates))
  var figures: List<Text> = [
    (F64(cycles.sum(cycle => cycle.supplied)) / elapsed(model)).to_fixed(2),
    (elapsed(uncached) / elapsed(model)).to_fixed(2) + "x",
  ]
  for outcome in ["hit", "partial", "miss"] {
    figures.push(percent(F64(cycles.count(cycle => cycle.outcome == outcome)) / size))
  }

  for total in [held, duplicates] { figures.push((total / size).to_fixed(1)) }
  figures.push(if held == 0.0 { "-" } else { percent(duplicates / held) })
  for count in [model.built, model.evicted, model.overwritten] { figures.push("{count}") }
  figures
}

// The cycles that supplied something, and so are counted.
fn counted(model: Model) -> List<ModelCycle> { model.cycles.filter(cycle => cycle.supplied > 0) }

fn elapsed(model: Model) -> F64 { F64(counted(model).sum(cycle => 1 + (cycle.lost else 0))) }

fn percent(share: F64) -> Text { (100.0 * share).to_fixed(1) + "%" }

// The address and the figure in each row of the table of copies, for one rule.
pub fn most_copies(model: Model, top: Size) -> List<(Text, Text)> {
  duplicated = model.peaks.entry_list().filter(peak => peak.value > 1)
  worst = duplicated.sorted_by(peak => (-peak.value, peak.key)).first_items(top)
  worst.sorted_by(peak => peak.key).map(peak => ("0x{peak.key.hex(4)}", "{peak.value}"))
}

// What the report says about guesses: the end of the predictor's line, and the table of wrong ones.
pub data Guesses { line: Text, title: Text, rows: List<List<Text>> }

pub fn guesses(path: [Completed], prediction: Prediction, top: Size) -> Guesses {
  var made = Map<Int, Int>(), wrong = Map<Int, Int>(), last_wrong = Map<Int, Int>()
  for at, is_wrong in guess_model.wrong_guesses(path, prediction) {
    if is_wrong is not none { made.increment(path[at].address) }
    if is_wrong == true {
      wrong.increment(path[at].address)
      last_wrong[path[at].address] = path[at].word
    }
  }

  total = wrong.values().sum()
  line = " predictor got {total} of {made.values().sum().with_noun("guess", "guesses")} wrong, "
    + "which lost {(total * prediction.penalty).with_noun("cycle", "cycles")}.\n"

  worst = wrong.keys().sorted_by(address => (-wrong[address], address)).first_items(top).sorted()
  title = "Most wrong guesses, for {worst.size} of {wrong.size} mispredicted instruction"
  rows = worst.map(address => {
    instruction = isa.decode(u32(last_wrong[address])) else panic("it completed")
    row: List<Text> = ["0x{address.hex(4)}", "{instruction}", "{made[address]}", "{wrong[address]}"]
    row
  })

  Guesses { line, title, rows }
}
