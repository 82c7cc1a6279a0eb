import ./assembler

fn counts(cycles: Int, average_duplicates: Int) -> Counts {
  Counts { hits: cycles, duplicates: cycles * average_duplicates }
}

test "a rule beats another if it's no worse in either way, and they don't tie" {
  expect beats(counts(10, 5), counts(11, 5))
  expect beats(counts(10, 4), counts(10, 5))
  expect not beats(counts(10, 5), counts(10, 5))
  expect not beats(counts(20, 4), counts(10, 5))

  // The faster run has the smaller total of duplicates, but the larger average.
  expect not beats(counts(10, 6), counts(20, 5))
}

test "a rule that another one beats gets no star" {
  // `loops` stores each instruction once too, and supplies both in one cycle.
  image = assembler.assemble("jmp 8\nhalt\njmp 0").image
  results = comparison.compare(image, config.Config { limit: 40 }, [:loops, :blocks], _ => {})
  expect results.trials.map(trial => speed_row(trial, results)[0]) == ["loops *", "blocks"]
}
