// The rules for where a trace ends. Under all of them, it also ends when it has as many
// instructions or conditional branches as a cycle can supply.
//
// A rule looks only at the instructions so far, and not at how the last one turned out. So no trace
// is the beginning of another, and the fetch unit never has to choose between two that match.
import cli
import ./isa { Step }

must only panic explicitly

pub table Rule | summary: Str {
  full         | "only when it's full"
  half         | "at the first branch or jump once it's half full"
  loops        | "at a backward branch or jump"
  calls        | "at a call, a return or a computed jump"
  both         | "where either loops or calls would"
  blocks       | "at every branch or jump"
}

pub Rule is cli.Cli

// Whether the rule ends a trace whose last step is `last`, and that has `size` of `width` steps.
pub fn Rule.ends_trace(self, last: Step, size: Size, width: Int) -> Bool {
  match self {
    :full => false
    :half => ends_block(last) and size * 2 >= width
    :loops => closes_loop(last)
    :calls => leaves_routine(last)
    :both => closes_loop(last) or leaves_routine(last)
    :blocks => ends_block(last)
  }
}

fn is_branch_or_jump(step: Step) -> Bool {
  step.instruction.is_branch() or step.instruction.op is :jump
}

fn closes_loop(step: Step) -> Bool {
  is_branch_or_jump(step) and step.instruction.operand <= step.address
}

fn leaves_routine(step: Step) -> Bool {
  step.instruction.op is :call | :return_to_caller | :jump_to_register
}

fn ends_block(step: Step) -> Bool { is_branch_or_jump(step) or leaves_routine(step) }
