import ./isa { Instruction, Op }

fn step_at(address: Address, op: Op, operand: u16 = 0) -> Step {
  Step { address, instruction: Instruction { op, operand } }
}

const path = [
  step_at(40, :add),
  step_at(44, :branch_if_equal, 52),
  step_at(52, :call, 80),
  step_at(80, :add),
  step_at(84, :branch_if_less, 80),
  step_at(88, :return_to_caller),
  step_at(56, :jump, 56),
  step_at(56, :jump, 56),
]

// The size of the trace that begins at path[first].
fn trace_size(rule: Rule?, first: Size, branches: Int) -> Int? {
  var fill = FillUnit(rule, Config { width: 8 - first, branches })
  fill.start()
  for step in path[first..] { fill.add(step) }
  fill.take_finished()?.size
}

test trace_size {
  :full, 0, 3   => 8
  :full, 0, 2   => 5
  :half, 0, 3   => 5
  :half, 2, 3   => 3
  :loops, 0, 3  => 5
  :loops, 5, 3  => 2
  :calls, 0, 3  => 3
  :calls, 3, 3  => 3
  :both, 0, 3   => 3
  :both, 3, 3   => 2
  :blocks, 0, 3 => 2
  :blocks, 2, 3 => 1
  none, 0, 3    => none
}

test "a write to a trace that isn't stored yet discards it" {
  var fill = FillUnit(:blocks, Config {})
  fill.start()
  for step in path[..each(1, 2)] { fill.add(step) }
  fill.invalidate(48)
  expect not fill.steps.is_empty()

  fill.invalidate(40)
  fill.add(path[1])
  expect fill.take_finished() is none and fill.steps.is_empty()
}
