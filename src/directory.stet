// Says which traces contain each word of memory, so that a write needn't look at any others. A
// trace is known by its serial number, which no other trace ever has.
import ./isa { Address, Step, memory_words }

must only panic explicitly

type Holders = List<List<Int>> where it.size == memory_words

pub type Directory {
  sets: Map<Int, Size> = Map(),  // The set of each trace that's still stored.

  // A trace that has gone stays in these lists, since it would take a search of each to remove it.
  holders: Holders = List.filled(memory_words, []),
  pub readonly steps_added: i128 = 0,
}

pub spec fn Directory.lists(self, serial: Int, address: Address) -> Bool {
  @holders[address / 4].has(serial)
}

pub fn Directory.new() -> Directory { Directory {} }

// Returns none for a trace that has gone.
pub fn Directory.set_of(self, serial: Int) -> Size? { @sets.get(serial) }

// The traces that contain the word. Some of them may have gone.
pub fn Directory.holders_of(self, address: Address) -> [Int] { @holders[address / 4] }

pub fn Directory.add(edit self, serial: Int, set: Size, steps: [Step]) {
  claim every other: Int {
    @set_of(other) == if other == serial { set } else { (old self).set_of(other) }
  }

  claim @has_listed(old self, serial, steps)

  @sets[serial] = set
  @steps_added += steps.size
  for step in steps {
    edit holders = @holders[step.address / 4]
    if holders.last() != serial { holders.push(serial) }
  }
}

// Whether the trace has been listed at just the words of these steps, and no other list has
// changed.
pub spec fn Directory.has_listed(self, before: Directory, serial: Int, steps: [Step]) -> Bool {
  every address: Address {
    every other: Int {
      @lists(other, address)
        == (before.lists(other, address)
          or (other == serial and any step in steps { step.address == address }))
    }
  }
}

pub fn Directory.remove(edit self, serial: Int) { _ = @sets.swap_remove(serial) }

// Call this once all the traces that contain the word have gone.
pub fn Directory.clear(edit self, address: Address) { @holders[address / 4].clear() }
