import ./assembler

fn processor_for(source: Str, config: Config) -> Processor {
  Processor(assembler.assemble(source).image, config)
}

// How many instructions each cycle supplied.
fn supply(source: Str, config: Config = Config {}) -> List<Int> {
  var processor = processor_for(source, config), sizes = List<Int>()
  while processor.stop is none {
    var size = 0
    processor.cycle((_, _) => { size += 1 })
    sizes.push(size)
  }

  sizes
}

const countdown = """
         li   r1, 3
  again: addi r1, r1, -1
         bne  r1, r0, again
         out  r1
         halt
  """

test "memory supplies instructions as far as the next taken branch" {
  expect supply(countdown) == [3, 2, 4]
}

test "a cycle is limited in width and in branches" {
  expect supply(countdown, Config { width: 2 }) == [2, 1, 2, 2, 2]
  expect supply(countdown, Config { branches: 1 }) == [3, 2, 2, 2]
}

test "a jump to the next instruction doesn't end a cycle" { expect supply("jmp 4\nhalt") == [2] }

fn ending(source: Str, config: Config = Config {}) -> (Stop?, Int, Int) {
  var processor = processor_for(source, config)
  processor.run((_, _) => {})
  (processor.stop, processor.counts.instructions, processor.counts.cycles)
}

test "the limit stops a run in the middle of a cycle, unless the program halts there" {
  expect ending(countdown, Config { limit: 4 }) == (:limit_reached, 4, 2)
  expect ending(countdown, Config { limit: 9 }) == (:halted, 9, 3)
}

test "an instruction that faults isn't counted" {
  expect ending("li r1, 1\ndiv r1, r1, r0") == (:faulted(:division_by_zero), 1, 1)
  expect ending("jmp 8") == (:faulted(:illegal_instruction(0)), 1, 1)
  expect ending("") == (:faulted(:illegal_instruction(0)), 0, 0)
}
