// Says which of the cache's traces contain each word of memory, so that a write needn't look at any
// others. A trace is known by its serial number, which no other trace ever has.
//
// Keeping that up slows the storing of every trace, and most programs never write to their code. So
// the directory has no index until a write needs one, and drops it again when it's worn out.
import ./isa { Address, Step, memory_words }
import ./trace { Stored, contains }

must only panic explicitly

pub type Directory { index: Index? = none }

type Holders = List<List<Int>> where it.size == memory_words

type Index {
  sets: Map<Int, Size> = Map(),  // The set of each trace that's still stored.

  // A trace that has gone stays in these lists, since it would take a search of each to remove it.
  holders: Holders = List.filled(memory_words, []),

  // An Int would hold any real run's total. But this module has to prove that it can't overflow,
  // and only a count that's an i128 is excused from that.
  steps_listed: i128 = 0,
}

pub fn Directory.new() -> Directory { Directory {} }

pub fn Directory.has_index(self) -> Bool { @index is not none }

// Call this before looking anything up. It's slow if there's no index, and otherwise does nothing.
pub fn Directory.ensure_index(edit self, sets: [List<Stored>], built: Int) {
  proved require @describes(sets, built)
  claim @describes(sets, built) and @has_index()

  if @index is none { @index = make_index(sets, built) }
}

// The traces that contain the word. Some of them may have gone.
pub fn Directory.holders_of(self, address: Address) -> [Int] {
  proved require @has_index()

  index = @index else panic("the caller has made the index")
  index.holders[address / 4]
}

// Returns none for a trace that has gone.
pub fn Directory.set_of(self, serial: Int) -> Size? {
  proved require @has_index()

  index = @index else panic("the caller has made the index")
  index.sets.get(serial)
}

// `held` is how many instructions the cache holds, including this trace's.
pub fn Directory.add(edit self, stored: Stored, set: Size, held: Int) {
  edit index = @index else return
  index.add(stored, set)
  if index.is_worn_out(held) { @index = none }
}

pub fn Directory.remove(edit self, serial: Int) {
  if edit @index is some(index) { _ = index.sets.swap_remove(serial) }
}

// Call this once all the traces that contain the word have gone.
pub fn Directory.clear(edit self, address: Address) {
  if edit @index is some(index) { index.holders[address / 4].clear() }
}

fn make_index(sets: [List<Stored>], built: Int) -> Index {
  proved require has_serials_below(sets, built)
  claim is_index_of(result, sets, built)

  var index = Index {}
  for set, traces in sets {
    invariant is_index_of(index, sets[..set], built)
    invariant lists_only_stored(index)

    for way, stored in traces {
      invariant is_index_of(index, sets[..set] + [traces[..way]], built)
      invariant lists_only_stored(index)

      index.add(stored, set)
    }
  }

  index
}

fn Index.add(edit self, stored: Stored, set: Size) {
  claim every other: Int {
    @sets.get(other) == if other == stored.serial { set } else { (old @sets).get(other) }
  }

  claim @has_listed(old self, stored.serial, stored.trace)

  @sets[stored.serial] = set
  @steps_listed += stored.trace.size
  for step in stored.trace {
    edit holders = @holders[step.address / 4]
    if holders.last() != stored.serial { holders.push(stored.serial) }
  }
}

// Costs are rough, and are counted in steps that are listed. Even an empty index has a list for
// every word, and each is taken to cost as much as a few steps.
const cost_of_empty_index = 4 * memory_words

// How many times as much an index may cost to keep up as it would to make again.
const most_upkeep = 4

// Dropping a worn-out index frees its lists of the traces that have gone. If a write then needs
// another, that adds only a fraction to what was already spent, so writes stay quick over a run.
fn Index.is_worn_out(self, held: Int) -> Bool {
  cost_to_remake = i128(held) + cost_of_empty_index
  @steps_listed / most_upkeep > cost_to_remake
}

// Whether serial numbers tell these traces apart, and the index, if there is one, is true of them.
pub spec fn Directory.describes(self, sets: [List<Stored>], built: Int) -> Bool {
  has_serials_below(sets, built) and if @index is some(index) { is_index_of(index, sets, built) }
}

// Once all the traces that are listed at a word have gone, none that's stored contains it.
pub proof fn has_no_holder(
  directory: Directory,
  sets: [List<Stored>],
  built: Int,
  address: Address,
) {
  require directory.describes(sets, built) and directory.has_index()
  require every serial in directory.holders_of(address) { directory.set_of(serial) is none }
  claim every traces in sets {
    every stored in traces { not contains(stored.trace, address) }
  }
}

// Whether each trace has its own serial number, which is less than `next`.
spec fn has_serials_below(sets: [List<Stored>], next: Int) -> Bool {
  every set, traces in sets {
    every way, stored in traces {
      stored.serial < next and every other_set, others in sets {
        every other_way, other in others {
          if other.serial == stored.serial { other_set == set and other_way == way }
        }
      }
    }
  }
}

// Whether it has the set of each trace and of no other, and lists each at just its own words.
spec fn is_index_of(index: Index, sets: [List<Stored>], next: Int) -> Bool {
  (every set, traces in sets {
    every stored in traces { is_listed(index, stored, set) }
  })
    and (every serial: Int {
      if index.sets.get(serial) is some(set) {
        set < sets.size and any stored in sets[set] { stored.serial == serial }
      }
    })
    and every address: Address {
      every serial: Int {
        if index.lists(serial, address) { serial < next }
      }
    }
}

spec fn is_listed(index: Index, stored: Stored, set: Int) -> Bool {
  index.sets.get(stored.serial) == set and every address: Address {
    index.lists(stored.serial, address) == contains(stored.trace, address)
  }
}

spec fn lists_only_stored(index: Index) -> Bool {
  every address: Address {
    every serial: Int {
      if index.lists(serial, address) { index.sets.get(serial) is not none }
    }
  }
}

spec fn Index.lists(self, serial: Int, address: Address) -> Bool {
  @holders[address / 4].has(serial)
}

// Whether the trace has been listed at just the words of these steps, and no other list has
// changed.
spec fn Index.has_listed(self, before: Index, serial: Int, steps: [Step]) -> Bool {
  every address: Address {
    every other: Int {
      @lists(other, address)
        == (before.lists(other, address) or (other == serial and contains(steps, address)))
    }
  }
}
