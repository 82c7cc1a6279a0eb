// Spells out all that `run` should print, from just the parts that differ between runs. The first
// test in run.tests shows a whole report.
import server/scenarios { CommandResult }
import /src/printed { table_rows }

pub data Report {
  output: Str = "",  // The program's own.
  ending: Str,
  cache: Str = "64 sets of 4 traces",
  longest: Str = "16 instructions and 3 branches",
  notes: List<Text> = [],  // The lines about locks and the predictor.
  speeds: Str,
  tables: Str = "No instruction was in the cache more than once.",
}

pub fn Report.printed(self) -> CommandResult {
  var text = "{@output}The program {@ending}.\n"
  text.add("The cache has {@cache}, each of up to {@longest}.\n")
  for note in @notes { text.add("{note}\n") }

  text.add("\n")
  for row in table_rows(@speeds, "rule ")[1..] { text.add("{rule_line(row[0].cut(' ').0)}\n") }

  CommandResult { stdout: "{text}\n{@speeds}\n\n{legend}\n\n{@tables}\n" }
}

table rule_line(rule: Str) -> Str {
  "full"   => "full    ends a trace only when it's full"
  "half"   => "half    ends a trace at the first branch or jump once it's half full"
  "loops"  => "loops   ends a trace at a backward branch or jump"
  "calls"  => "calls   ends a trace at a call, a return or a computed jump"
  "both"   => "both    ends a trace where either loops or calls would"
  "blocks" => "blocks  ends a trace at every branch or jump"
  else     => panic("the table has a row that isn't a rule's")
}

const legend = """
  per cycle: instructions supplied. held, duplicates: instructions in the cache, on average.
  * No other rule here is as good in both gain and duplicates, and better in one.
  """
