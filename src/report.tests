import ./assembler
import ./config { Config, Prediction }

fn counts(cycles: Int, average_duplicates: Int) -> Counts {
  Counts { hits: cycles, duplicates: cycles * average_duplicates }
}

test "a rule beats another if it's no worse in either way, and they don't tie" {
  expect beats(counts(10, 5), counts(11, 5))
  expect beats(counts(10, 4), counts(10, 5))
  expect not beats(counts(10, 5), counts(10, 5))
  expect not beats(counts(20, 4), counts(10, 5))

  // The faster run has the smaller total of duplicates, but the larger average.
  expect not beats(counts(10, 6), counts(20, 5))
}

test "lost cycles count against speed, and don't thin out the duplicates" {
  expect beats(counts(11, 5), Counts { ..counts(10, 5), lost: 2 })

  // Averaged over the lost cycles too, the first would have fewer duplicates.
  expect not beats(Counts { ..counts(10, 6), lost: 100 }, Counts { ..counts(20, 5), lost: 100 })
}

fn line_for(source: Str, penalty: config.Penalty) -> Text {
  image = assembler.assemble(source).image
  prediction = Prediction { predictor: :static, penalty }
  prediction_line(comparison.compare(image, Config { limit: 2400 }, prediction, [], _ => {}))
}

test line_for {
  "halt", 1                 => "The static predictor got 0 of 0 guesses wrong, which lost 0 cycles.\n"
  "bne r0, r0, 0\nhalt", 1  => "The static predictor got 1 of 1 guess wrong, which lost 1 cycle.\n"
  "bne r0, r0, 0\njmp 0", 2 => "The static predictor got 1,200 of 1,200 guesses wrong, which lost 2,400 cycles.\n"
}

test "a rule that another one beats gets no star" {
  // `loops` stores each instruction once too, and supplies both in one cycle.
  image = assembler.assemble("jmp 8\nhalt\njmp 0").image
  results =
    comparison.compare(image, Config { limit: 40 }, Prediction {}, [:loops, :blocks], _ => {})
  expect results.trials.map(trial => speed_row(trial, results)[0]) == ["loops *", "blocks"]
}
