// Reads a table back from a report, as its reader would.

// The rows of the table whose title or header begins with `start`, without the header. Each is a
// list of its cells that aren't blank. There are no rows if there's no such table.
pub fn table_rows(report: Str, start: Str) -> List<List<Text>> {
  lines = report.lines()
  first = lines.find_where(line => line.starts_with(start)) else return []
  var rows = List<List<Text>>()
  for line in lines[first..] {
    row = cells(line)
    if row.size > 1 { rows.push(row) } else if not rows.is_empty() { break }
  }

  copy rows[1..]
}

// Columns are at least two spaces apart, and the words within a cell just one.
fn cells(line: Str) -> List<Text> {
  line.split_text("  ").filter(cell => not cell.is_blank()).map(cell => "{cell.trim()}")
}

test "a table is found by its title or its header, and ends at an empty line" {
  report = """
    Most jumps:

    address  label  instruction  jumps
    0x0004          jmp 0x0000      12

    rule    gain
    full *   1.5

    """
  expect table_rows(report, "Most jumps") == [["0x0004", "jmp 0x0000", "12"]]
  expect table_rows(report, "rule") == [["full *", "1.5"]]
  expect table_rows(report, "Most calls").is_empty()
}
