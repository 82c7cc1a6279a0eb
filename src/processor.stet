// Runs a program one fetch cycle at a time, and counts what the fetch unit supplied.
import ./config { Config }
import ./isa { Step }
import ./machine { Effect, Fault, Image, Machine, next_address }

pub type Stop = halted | limit_reached | faulted(Fault)

pub data Counts { instructions: Int = 0, cycles: Int = 0 }

pub type Processor {
  pub readonly machine: Machine,
  pub readonly counts: Counts = Counts {},
  pub readonly stop: Stop? = none,
  config: Config,
}

pub fn Processor.new(image: Image, config: Config) -> Processor {
  Processor { machine: Machine(image), config }
}

// Runs until the program stops, and calls `on_complete` for each instruction that completes.
pub fn Processor.run(edit self, on_complete: fn(Step, Effect)) {
  while @stop is none { @cycle(on_complete) }
}

// A fetch whose first instruction faults has supplied nothing, and isn't counted as a cycle.
pub inline fn Processor.cycle(edit self, on_complete: fn(Step, Effect)) {
  supplied = @supply_from_memory(@room(), on_complete)
  if supplied == 0 { return }

  @counts.instructions += supplied
  @counts.cycles += 1
  if @stop is none and @config.limit == @counts.instructions { @stop = :limit_reached }
}

// How many instructions the next cycle may supply.
fn Processor.room(self) -> Int {
  limit = @config.limit else return @config.width
  min(@config.width, limit - @counts.instructions)
}

// Memory supplies consecutive instructions, so it can't go past a jump or a taken branch. Returns
// how many completed.
inline fn Processor.supply_from_memory(edit self, room: Int, on_complete: fn(Step, Effect)) -> Int {
  var supplied = 0, branches = 0
  while supplied < room and branches < @config.branches {
    step = Step {
      address: @machine.pc,
      instruction: @machine.fetch() catch fault {
        @stop = :faulted(fault)
        break
      },
    }

    effect = @machine.execute(step.instruction) catch fault {
      @stop = :faulted(fault)
      break
    }

    on_complete(step, effect)
    supplied += 1
    branches += Int(step.instruction.is_branch())
    if effect is :halted {
      @stop = :halted
      break
    }

    if @machine.pc != next_address(step.address) { break }
  }

  supplied
}
