// The back end executes the instructions that the fetch unit supplies, and reports each one that
// completes. It's the only way to the machine, whether they come from memory or from a trace.
import ./isa { Address, Step }
import ./machine { Effect, Image, Machine, Memory, Stop, is_current }
import ./plain { Completion, Run }

must only panic explicitly

pub type Backend {
  pub readonly machine: Machine,
  pub readonly stop: Stop? = none,

  // For proofs: what the machine has done, what `on_complete` was told, and how the run was set up.
  pub readonly completed: ProofOnly<List<Completion>> = proof_only([]),
  pub readonly reported: ProofOnly<List<Completion>> = proof_only([]),
  pub readonly start: ProofOnly<Machine>,
  pub readonly limit: ProofOnly<Int?>,
}
  // Whatever the fetch unit does, the run so far is the plain one.
  claim @run().is_plain(@start, @limit)
  claim every method { @start == old @start and @limit == old @limit }

pub spec fn Backend.run(self) -> Run {
  Run { machine: @machine, completed: @completed, stop: @stop }
}

pub spec fn Backend.can_continue(self) -> Bool { @stop is none and @limit != @completed.size }

pub spec fn Backend.can_execute(self, step: Step) -> Bool {
  @can_continue() and step.address == @machine.pc and is_current(step, @machine.memory)
}

// Whether a copy of this step may be kept.
pub spec fn Backend.is_fresh(self, step: Step) -> Bool {
  is_fresh_in(step, @machine.memory, @completed)
}

spec fn is_fresh_in(step: Step, memory: Memory, completed: [Completion]) -> Bool {
  opaque

  claim if result { is_current(step, memory) }

  is_current(step, memory) and has_run_since_written(step.address, completed)
}

// A write counts even if it left the bytes as they were.
spec fn has_run_since_written(address: Address, completed: [Completion]) -> Bool {
  last = completed.last() else return false
  if last.effect == :stored(address) { return false }
  last.step.address == address or has_run_since_written(address, completed[..completed.size - 1])
}

pub fn Backend.new(take machine: Machine, limit: Int?) -> Backend {
  claim result.machine == machine and result.start == machine and result.limit == limit
  claim result.completed == [] and result.stop is none

  Backend { start: proof_only(machine), limit: proof_only(limit), machine }
}

// Reads the next step from memory. If that faults, it stops the run and returns none.
pub inline fn Backend.fetch(edit self) -> Step? {
  proved require @can_continue()
  claim (result is none) == (@stop is not none)
  claim if result is some(step) {
    step.address == @machine.pc and is_current(step, @machine.memory)
  }

  // If this faults, so does the plain run's next turn.
  proof plain.stays_plain(@run(), @start, @limit)
  instruction = @machine.fetch() catch fault {
    @stop = :faulted(fault)
    return none
  }

  Step { address: @machine.pc, instruction }
}

// If the step faults, this stops the run and returns none.
pub inline fn Backend.complete(edit self, step: Step, on_complete: fn(Step, Effect)) -> Effect? {
  proved require @can_execute(step)

  effect = try @execute(step)
  on_complete(step, effect)
  @reported = proof_only(@reported + [Completion { step, effect }])
  effect
}

inline fn Backend.execute(edit self, step: Step) -> Effect? {
  proved require @can_execute(step)

  claim if result is some(effect) {
    @completed == old @completed + [Completion { step, effect }]
      and (effect is :halted) == (step.instruction.op is :halt)
      and (effect is :halted) == (@stop is not none)
  } else {
    @completed == old @completed and @stop is not none and @machine.pc == old @machine.pc
  }

  // Only a write to its word makes a step stale.
  claim every other: Step {
    if (old self).is_fresh(other) or (other == step and result is not none) {
      @is_fresh(other) or result == :stored(other.address)
    }
  }

  proof plain.stays_plain(@run(), @start, @limit)
  effect = @machine.execute(step.instruction) catch fault {
    @stop = :faulted(fault)
    return none
  }

  if effect is :halted { @stop = :halted }
  @completed = proof_only(@completed + [Completion { step, effect }])
  effect
}

pub fn Backend.stop_at_limit(edit self) {
  proved require @stop is none and @limit == @completed.size

  @stop = :limit_reached
}
