// What it means to run a program, for claims to refer to. This takes one instruction at a time from
// memory, and has no cache and no cycles. None of it is compiled.
import ./isa { Step }
import ./machine { Effect, Machine, Stop }

pub data Completion { step: Step, effect: Effect }

pub spec data Run { machine: Machine, completed: List<Completion> = [], stop: Stop? = none }

pub spec fn Run.advance(self, limit: Int?) -> Run {
  if @stop is not none { return self }
  if limit == @completed.size { return Run { ..self, stop: :limit_reached } }

  var machine = @machine
  instruction = machine.fetch() catch fault { return Run { ..self, stop: :faulted(fault) } }
  effect = machine.execute(instruction) catch fault { return Run { ..self, stop: :faulted(fault) } }
  step = Step { address: @machine.pc, instruction }
  Run {
    machine,
    completed: @completed + [Completion { step, effect }],
    stop: if effect is :halted { :halted } else { none },
  }
}

pub spec fn run_for(turns: Int, start: Machine, limit: Int?) -> Run {
  if turns <= 0 { Run { machine: start } } else { run_for(turns - 1, start, limit).advance(limit) }
}

// Whether the plain run gets to exactly this state. Finding that it has to stop takes a turn too.
pub spec fn Run.is_plain(self, start: Machine, limit: Int?) -> Bool {
  opaque

  self == run_for(@completed.size + Int(@stop is not none), start, limit)
}

pub proof fn stays_plain(run: Run, start: Machine, limit: Int?) {
  require run.is_plain(start, limit)
  claim run.advance(limit).is_plain(start, limit)
}

// A program has only one way to end.
pub proof fn one_ending(first: Run, second: Run, start: Machine, limit: Int?) {
  require first.is_plain(start, limit) and first.stop is not none
  require second.is_plain(start, limit) and second.stop is not none
  claim first == second

  stays_stopped(first.completed.size + 1, second.completed.size + 1, start, limit)
  stays_stopped(second.completed.size + 1, first.completed.size + 1, start, limit)
}

pub proof fn never_passes_ending(run: Run, ended: Run, start: Machine, limit: Int?) {
  require run.is_plain(start, limit) and run.stop is none
  require ended.is_plain(start, limit) and ended.stop is not none
  claim run.completed.size <= ended.completed.size

  stays_stopped(ended.completed.size + 1, run.completed.size, start, limit)
}

proof fn stays_stopped(turns: Int, later: Int, start: Machine, limit: Int?) {
  claim if 0 <= turns <= later and run_for(turns, start, limit).stop is not none {
    run_for(later, start, limit) == run_for(turns, start, limit)
  }
}
