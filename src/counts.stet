// The totals that a run adds up, cycle by cycle.
import ./census { Census }
import ./config { Penalty }

// How much of a trace a cycle used. On a miss, the instructions come from memory.
pub type Outcome = hit | partial | miss

// If its last instruction was guessed wrong, `lost` is how many cycles are lost after it.
pub data Cycle { outcome: Outcome, supplied: Size, lost: Penalty? }

pub data Counts {
  instructions: Int = 0,
  hits: Int = 0,
  partial_hits: Int = 0,
  misses: Int = 0,
  lost: Int = 0,  // Cycles that were lost to wrong guesses.

  // What the cache held at the end of each cycle, added up so that it can be averaged.
  held: Int = 0,
  duplicates: Int = 0,
}

// The cycles that supplied something.
pub fn Counts.cycles(self) -> Int { @hits + @partial_hits + @misses }

pub fn Counts.elapsed(self) -> Int { @cycles() + @lost }

pub spec fn Counts.has_added(self, before: Counts, cycle: Cycle, census: Census) -> Bool {
  @hits == before.hits + Int(cycle.outcome is :hit)
    and @partial_hits == before.partial_hits + Int(cycle.outcome is :partial)
    and @misses == before.misses + Int(cycle.outcome is :miss)
    and @lost == before.lost + (cycle.lost else 0)
    and @held == before.held + census.held
    and @duplicates == before.duplicates + census.duplicates
}

pub fn Counts.add_instructions(edit self, completed: Size) {
  claim @instructions == old @instructions + completed

  @instructions += completed
}

pub fn Counts.add_lost(edit self, lost: Penalty?) {
  claim @lost == old @lost + (lost else 0)

  @lost += lost else 0
}

pub fn Counts.add_cycle(edit self, cycle: Cycle, census: Census) {
  @held += census.held
  @duplicates += census.duplicates
  match cycle.outcome {
    :hit => @hits += 1
    :partial => @partial_hits += 1
    :miss => @misses += 1
  }
}
