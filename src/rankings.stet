// The report's two tables of the worst instructions: those that were stored most often, and those
// that were guessed wrong most often.
import unicode { Align }
import ./comparison { Trial }
import ./config { Positive }
import ./isa { Address, Instruction, address_text, memory_bytes }
import ./scoreboard { Score, Scoreboard }

// An instruction, with a figure for each column. The higher its `score`, the worse it is.
data Row { address: Address, instruction: Instruction, figures: List<Int>, score: Int }

// `rows` is in the order of the program, and `adjective` says what's wrong with them.
data Ranking { title: Str, adjective: Str, columns: List<Text>, rows: List<Row> }

pub fn copies_table(trials: [Trial], labels: Map<Text, Int>, top: Positive) -> Text {
  rows = find_rows(address => copies_row(trials, address))
  if rows.is_empty() { return "No instruction was in the cache more than once.\n" }

  title = "Most copies in the cache at once"
  columns = trials.map(trial => "{trial.rule.name}")
  Ranking { title, adjective: "duplicated", columns, rows }.format(labels, top)
}

// The most copies under each rule, if any rule stored this address more than once.
fn copies_row(trials: [Trial], address: Address) -> Row? {
  peaks = trials.map(trial => trial.processor.cache.census.peak_of(address))
  highest = try peaks.filter_map(peak => peak).max_by(peak => peak.copies)
  if highest.copies <= 1 { return none }

  figures = peaks.map(peak => peak?.copies else 0)
  Row { address, instruction: highest.instruction, figures, score: highest.copies }
}

// Returns none if no guess was wrong.
pub fn wrong_guesses_table(scoreboard: Scoreboard, labels: Map<Text, Int>, top: Positive) -> Text? {
  if scoreboard.wrong == 0 { return none }

  rows = find_rows(address => wrong_guesses_row(scoreboard, address))
  columns: List<Text> = ["guesses", "wrong"]
  ranking = Ranking { title: "Most wrong guesses", adjective: "mispredicted", columns, rows }
  ranking.format(labels, top)
}

fn wrong_guesses_row(scoreboard: Scoreboard, address: Address) -> Row? {
  Score { guesses, wrong, last_wrong } = scoreboard.score_of(address)
  Row { address, instruction: try last_wrong, figures: [guesses, wrong], score: wrong }
}

// Goes through memory in order, and keeps the row of each word that has one.
fn find_rows(row_at: fn(Address) -> Row?) -> List<Row> {
  var rows = List<Row>()
  for address in 0..memory_bytes by 4 {
    if row_at(u16(address)) is some(row) { rows.push(row) }
  }

  rows
}

// Shows the `top` rows with the highest scores, in the order of the program. Ties keep the lowest.
fn Ranking.format(self, labels: Map<Text, Int>, top: Positive) -> Text {
  worst = @rows.sorted_by(row => -row.score).first_items(top)
  var lines: List<List<Text>> = [["address", "label", "instruction"]]
  lines[0].extend(@columns)
  for row in worst.sorted_by(row => row.address) {
    Row { address, instruction, figures, .. } = row
    var line: List<Text> = [address_text(address), label_for(address, labels), instruction.text()]
    for figure in figures { line.push(figure.with_commas()) }
    lines.push(line)
  }

  alignments = List.filled_by(lines[0].size, at => if at < 3 { Align.left } else { :right })
  total = @rows.size.with_noun("{@adjective} instruction", "{@adjective} instructions")
  "{@title}, for {worst.size.with_commas()} of {total}:\n\n"
    + unicode.format_table(lines, alignments)
}

// Names an address by the nearest label at or before it.
fn label_for(address: Address, labels: Map<Text, Int>) -> Text {
  var nearest: (Str, Int)? = none
  for label, start in labels {
    if start > address { break }
    nearest = (label, address - start)
  }

  (label, offset) = nearest else return ""
  if offset == 0 { label } else { "{label}+{offset}" }
}
