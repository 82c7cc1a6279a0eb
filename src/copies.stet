// The part of the report that shows which code was stored many times over.
import ./comparison { Trial }
import ./config { Positive }
import ./isa { memory_bytes }
import ./listing { Listing, Row }

// Lists the `top` addresses that had the most copies, in the order of the program.
pub fn copies_table(trials: [Trial], labels: Map<Text, Int>, top: Positive) -> Text {
  rows = find_duplicates(trials)
  if rows.is_empty() { return "No instruction was in the cache more than once.\n" }

  title = "Most copies in the cache at once"
  columns = trials.map(trial => "{trial.rule.name}")
  Listing { title, adjective: "duplicated", columns, rows }.format(labels, top)
}

// The addresses that some rule stored more than once, with the most copies for each trial.
fn find_duplicates(trials: [Trial]) -> List<Row> {
  var duplicates = List<Row>()
  for at in 0..memory_bytes by 4 {
    address = u16(at)
    peaks = trials.map(trial => trial.processor.cache.census.peak_of(address))
    highest = peaks.filter_map(peak => peak).max_by(peak => peak.copies) else continue
    (instruction, score) = (highest.instruction, highest.copies)
    if score > 1 {
      copies = peaks.map(peak => peak?.copies else 0)
      duplicates.push(Row { address, instruction, figures: copies, score })
    }
  }

  duplicates
}
