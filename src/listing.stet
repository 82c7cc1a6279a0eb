// Lays out a table of the instructions that are worst in some way.
import unicode { Align }
import ./config { Positive }
import ./isa { Address, Instruction, address_text }

// An instruction, with a figure for each column. The higher its `score`, the worse it is.
pub data Row { address: Address, instruction: Instruction, figures: List<Int>, score: Int }

// `rows` is in the order of the program, and `adjective` says what's wrong with them.
pub data Listing { title: Str, adjective: Str, columns: List<Text>, rows: List<Row> }

// Shows the `top` rows with the highest scores, in the order of the program. Ties keep the lowest.
pub fn Listing.format(self, labels: Map<Text, Int>, top: Positive) -> Text {
  worst = @rows.sorted_by(row => -row.score).first_items(top)
  var lines: List<List<Text>> = [["address", "label", "instruction"]]
  lines[0].extend(@columns)
  for row in worst.sorted_by(row => row.address) {
    Row { address, instruction, figures, .. } = row
    var line: List<Text> = [address_text(address), label_for(address, labels), instruction.text()]
    for figure in figures { line.push(figure.with_commas()) }
    lines.push(line)
  }

  alignments = List.filled_by(lines[0].size, at => if at < 3 { Align.left } else { :right })
  total = @rows.size.with_noun("{@adjective} instruction", "{@adjective} instructions")
  "{@title}, for {worst.size.with_commas()} of {total}:\n\n"
    + unicode.format_table(lines, alignments)
}

// Names an address by the nearest label at or before it.
fn label_for(address: Address, labels: Map<Text, Int>) -> Text {
  var nearest: (Str, Int)? = none
  for label, start in labels {
    if start > address { break }
    nearest = (label, address - start)
  }

  (label, offset) = nearest else return ""
  if offset == 0 { label } else { "{label}+{offset}" }
}
