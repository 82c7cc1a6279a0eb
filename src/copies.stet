// The part of the report that shows which code was stored many times over.
import unicode { Align }
import ./comparison { Trial }
import ./config { Positive }
import ./isa { Address, Instruction, address_text, memory_bytes }

// An address that some rule stored more than once. `copies` has the most for each trial.
data Duplicate { address: Address, instruction: Instruction, copies: List<Int> }

// Lists the `top` addresses that had the most copies, in the order of the program.
pub fn copies_table(trials: [Trial], labels: Map<Text, Int>, top: Positive) -> Text {
  duplicates = find_duplicates(trials)
  if duplicates.is_empty() { return "No instruction was in the cache more than once.\n" }

  worst = duplicates.sorted_by(duplicate => -(duplicate.copies.max() else 0)).first_items(top)
  var rows: List<List<Text>> = [["address", "label", "instruction"]]
  for trial in trials { rows[0].push(trial.rule.name) }
  for duplicate in worst.sorted_by(duplicate => duplicate.address) {
    Duplicate { address, instruction, copies } = duplicate
    var row: List<Text> = [address_text(address), label_for(address, labels), instruction.text()]
    for count in copies { row.push(count.with_commas()) }
    rows.push(row)
  }

  alignments = List.filled_by(rows[0].size, at => if at < 3 { Align.left } else { :right })
  total = duplicates.size.with_noun("duplicated instruction", "duplicated instructions")
  "Most copies in the cache at once, for {worst.size.with_commas()} of {total}:\n\n"
    + unicode.format_table(rows, alignments)
}

fn find_duplicates(trials: [Trial]) -> List<Duplicate> {
  var duplicates = List<Duplicate>()
  for at in 0..memory_bytes by 4 {
    address = u16(at)
    peaks = trials.map(trial => trial.processor.cache.census.peak_of(address))
    highest = peaks.filter_map(peak => peak).max_by(peak => peak.copies) else continue
    if highest.copies > 1 {
      copies = peaks.map(peak => peak?.copies else 0)
      duplicates.push(Duplicate { address, instruction: highest.instruction, copies })
    }
  }

  duplicates
}

// Names an address by the nearest label at or before it.
fn label_for(address: Address, labels: Map<Text, Int>) -> Text {
  var nearest: (Str, Int)? = none
  for label, start in labels {
    if start > address { break }
    nearest = (label, address - start)
  }

  (label, offset) = nearest else return ""
  if offset == 0 { label } else { "{label}+{offset}" }
}
