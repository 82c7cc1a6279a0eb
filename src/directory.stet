// Says which traces contain each word of memory, so that a write needn't look at any others. A
// trace is known by its serial number, which no other trace ever has.
import ./isa { Address, Step, memory_words }

must only panic explicitly

type Holders = List<List<Int>> where it.size == memory_words

pub type Directory {
  sets: Map<Int, Size> = Map(),  // The set of each trace that's still stored.

  // A trace that has gone stays in these lists, since it would take a search of each to remove it.
  holders: Holders = List.filled(memory_words, []),
  pub readonly steps_added: Int = 0,
}

pub fn Directory.new() -> Directory { Directory {} }

// Returns none for a trace that has gone.
pub fn Directory.set_of(self, serial: Int) -> Size? { @sets.get(serial) }

// The traces that contain the word. Some of them may have gone.
pub fn Directory.holders_of(self, address: Address) -> [Int] { @holders[address / 4] }

pub fn Directory.add(edit self, serial: Int, set: Size, steps: [Step]) {
  @sets[serial] = set
  @steps_added += steps.size
  for step in steps {
    edit holders = @holders[step.address / 4]
    if holders.last() != serial { holders.push(serial) }
  }
}

pub fn Directory.remove(edit self, serial: Int) { _ = @sets.swap_remove(serial) }

// Call this once all the traces that contain the word have gone.
pub fn Directory.clear(edit self, address: Address) { @holders[address / 4].clear() }
