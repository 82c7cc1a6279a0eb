import ./assembler
import ./config { Config, Prediction }
import ./guess_model { Choices }
import ./printed { table_rows }
import ./reference
import ./rules { Rule }

fn counts(cycles: Int, average_duplicates: Int) -> Counts {
  Counts { hits: cycles, duplicates: cycles * average_duplicates }
}

fn beats(first: Counts, second: Counts) -> Bool {
  uncached = counts(1000, 0)
  Merit(first, uncached).beats(Merit(second, uncached))
}

test "a rule beats another if it's no worse in either way, and they don't tie" {
  expect beats(counts(10, 5), counts(11, 5))
  expect beats(counts(10, 4), counts(10, 5))
  expect not beats(counts(10, 5), counts(10, 5))
  expect not beats(counts(20, 4), counts(10, 5))

  // The faster run has the smaller total of duplicates, but the larger average.
  expect not beats(counts(10, 6), counts(20, 5))
}

test "lost cycles count against speed, and don't thin out the duplicates" {
  expect beats(counts(11, 5), Counts { ..counts(10, 5), lost: 2 })

  // Averaged over the lost cycles too, the first would have fewer duplicates.
  expect not beats(Counts { ..counts(10, 6), lost: 100 }, Counts { ..counts(20, 5), lost: 100 })
}

test "a difference counts just if it shows in print" {
  // The gains are 1.004, 1 and 1.005.
  expect not beats(counts(996, 5), counts(1000, 5))
  expect beats(counts(1000, 4), counts(996, 5))
  expect beats(counts(995, 5), counts(996, 5))

  // The averages are 5, 5.04 and 5.06.
  expect not beats(counts(100, 5), Counts { hits: 100, duplicates: 504 })
  expect beats(Counts { hits: 100, duplicates: 504 }, counts(101, 5))
  expect beats(Counts { hits: 100, duplicates: 504 }, Counts { hits: 100, duplicates: 506 })
}

fn line_for(source: Str, penalty: config.Penalty) -> Text {
  image = assembler.assemble(source).image
  prediction = Prediction { predictor: :static, penalty }
  prediction_line(comparison.compare(image, Config { limit: 2400 }, prediction, [], _ => {}))
}

test line_for {
  "halt", 1                 => "The static predictor got 0 of 0 guesses wrong, which lost 0 cycles.\n"
  "bne r0, r0, 0\nhalt", 1  => "The static predictor got 1 of 1 guess wrong, which lost 1 cycle.\n"
  "bne r0, r0, 0\njmp 0", 2 => "The static predictor got 1,200 of 1,200 guesses wrong, which lost 2,400 cycles.\n"
}

test "a rule that another one beats gets no star" {
  // `loops` stores each instruction once too, and supplies both in one cycle.
  image = assembler.assemble("jmp 8\nhalt\njmp 0").image
  results =
    comparison.compare(image, Config { limit: 40 }, Prediction {}, [:loops, :blocks], _ => {})
  expect table_rows(speed_table(results), "rule ").map(row => row[0])
    == ["off", "loops *", "blocks"]
}

// What a reader sees in a rule's row. The figures are in units of their last digit.
data Seen { has_star: Bool, gain: Int, duplicates: Int }

fn seen_in(row: [Text]) -> Seen {
  Seen { has_star: row[0].ends_with("*"), gain: digits_of(row[2]), duplicates: digits_of(row[7]) }
}

fn digits_of(figure: Str) -> Int {
  figure.replace(".", "").trim_suffix("x").to_int() else panic("the cell isn't a figure")
}

test "the stars agree with the legend, going only by what the table prints" (
  seed: u64,
  choices: Choices,
) {
  (image, config) = (reference.random_program(seed), Config { limit: 3000 })
  table_text = speed_table(comparison.compare(image, config, choices.settings(), Rule.all, _ => {}))
  rows = table_rows(table_text, "rule ")[1..].map(row => seen_in(row))
  expect rows.size == Rule.all.size
  for row in rows {
    as_good = rows.filter(other => other.gain >= row.gain and other.duplicates <= row.duplicates)
    expect row.has_star
      == as_good.all(other => other.gain == row.gain and other.duplicates == row.duplicates)
  }
}
