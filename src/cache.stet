// A set-associative cache of traces. Several traces may start at one address, if they go on along
// different paths.
import ./census { Census, copies_in }
import ./config { Positive, SetCount }
import ./directory { Directory }
import ./isa { Address, Step, memory_words }
import ./trace { Stored, Trace, contains }

must only panic explicitly

// Where a trace is, and how many traces from the same address were used less recently. It's only
// good until the cache next changes.
pub data Place { set: Size, way: Size, alternatives: Int }

pub type Cache {
  // Each set is in order of use, with the most recent last, where it's cheapest to add and remove.
  pub readonly sets: List<List<Stored>>,
  pub readonly ways: Positive,
  pub readonly locked: Set<Address>,  // A trace that starts at one of these is never evicted.
  pub readonly census: Census = Census(),
  directory: Directory? = none,  // It's only kept while the program writes to cached code.
  pub readonly built: Int = 0,
  pub readonly evicted: Int = 0,
  pub readonly overwritten: Int = 0,
  pub readonly last_built: ProofOnly<Trace?> = proof_only(none),
  pub readonly last_evicted: ProofOnly<Trace?> = proof_only(none),
} where sets.size.is_power_of_two()
  // No set has more traces than it has ways.
  claim every traces in @sets { traces.size <= @ways }

  // Each trace is in the set where it will be looked for.
  claim every set, traces in @sets {
    every stored in traces { @set_for(stored.trace[0].address) == set }
  }

  // It never grows.
  claim every method { @sets.size == old @sets.size and @ways == old @ways }

  // Its locks never change.
  claim every method { identical(@locked, old @locked) }

  // The census counts exactly the copies that are in the traces.
  claim every address: Address {
    @census.copies_of(address) == @sets.sum(traces => copies_in_set(traces, address))
  }

  claim every address: Address {
    @census.traces_from(address) == @sets.sum(traces => starts_in_set(traces, address))
  }

  claim every method { @census.has_peaks_since(old @census) }

  // Each trace that was built is still here, or was counted when it went.
  claim @built == @sets.sum(traces => traces.size) + @evicted + @overwritten

  claim has_serials_below(@sets, @built)
  claim if @directory is some(directory) { is_directory_of(directory, @sets, @built) }

// Whether each trace has its own serial number, which is less than `next`.
spec fn has_serials_below(sets: [List<Stored>], next: Int) -> Bool {
  every set, traces in sets {
    every way, stored in traces {
      stored.serial < next and every other_set, others in sets {
        every other_way, other in others {
          if other.serial == stored.serial { other_set == set and other_way == way }
        }
      }
    }
  }
}

// Whether it has the set of each trace and of no other, and lists each at just its own words.
spec fn is_directory_of(directory: Directory, sets: [List<Stored>], next: Int) -> Bool {
  (every set, traces in sets {
    every stored in traces { is_listed(directory, stored, set) }
  })
    and (every serial: Int {
      if directory.set_of(serial) is some(set) {
        set < sets.size and any stored in sets[set] { stored.serial == serial }
      }
    })
    and every address: Address {
      every serial: Int {
        if directory.lists(serial, address) { serial < next }
      }
    }
}

spec fn is_listed(directory: Directory, stored: Stored, set: Int) -> Bool {
  directory.set_of(stored.serial) == set and every address: Address {
    directory.lists(stored.serial, address) == contains(stored.trace, address)
  }
}

spec fn copies_in_set(traces: [Stored], address: Address) -> Int {
  traces.sum(stored => copies_in(stored.trace, address))
}

spec fn starts_in_set(traces: [Stored], address: Address) -> Int {
  traces.count(stored => stored.trace[0].address == address)
}

pub spec fn Cache.has(self, trace: Trace) -> Bool {
  any traces in @sets {
    any stored in traces { stored.trace == trace }
  }
}

pub fn Cache.new(sets: SetCount, ways: Positive, take locked: Set<Address>) -> Cache {
  claim every trace: Trace { not result.has(trace) }
  claim result.sets.size == sets and result.ways == ways and identical(result.locked, old locked)

  Cache { sets: List.filled(sets, []), ways, locked }
}

fn Cache.set_for(self, start: Address) -> Size { Int(start / 4) & (@sets.size - 1) }

pub spec fn Cache.has_none_from(self, start: Address) -> Bool {
  every trace: Trace {
    if @has(trace) { trace[0].address != start }
  }
}

pub spec fn Cache.is_filled(self, place: Place) -> Bool {
  place.set < @sets.size and place.way < @sets[place.set].size
}

pub fn Cache.trace(self, place: Place) -> [Step] {
  proved require @is_filled(place)

  @sets[place.set][place.way].trace
}

// Whether any trace contains the word at this address.
pub fn Cache.holds(self, address: Address) -> Bool {
  claim if not result {
    every trace: Trace {
      if @has(trace) { not contains(trace, address) }
    }
  }

  @census.copies_of(address) > 0
}

// Finds the most recently used trace that starts at this address.
pub fn Cache.find(self, start: Address) -> Place? {
  claim if result is some(found) { @is_filled(found) and @trace(found)[0].address == start }
  claim (result is none) == @has_none_from(start)

  count = @census.traces_from(start)
  if count == 0 { return none }

  set = @set_for(start)
  way = try @sets[set].find_last_where(stored => stored.trace[0].address == start)
  Place { set, way, alternatives: count - 1 }
}

// The real path followed a trace for `used` steps, and then left it for `next`. This finds a trace
// that goes the same way. Those after `place` in the set have already been ruled out.
pub fn Cache.find_other_path(self, place: Place, used: Size, next: Address) -> Place? {
  proved require @is_filled(place) and 0 < used <= @trace(place).size
  claim if result is some(found) {
    @is_filled(found) and @trace(found).size > used and @trace(found)[used].address == next
  }

  traces = @sets[place.set]
  path = traces[place.way].trace[..used]
  var alternatives = place.alternatives
  for way in reverse 0..place.way {
    if alternatives <= 0 { break }
    other = traces[way].trace
    if other[0].address != path[0].address { continue }

    alternatives -= 1
    if other.size > used and other[used].address == next and is_same_path(other[..used], path) {
      return Place { set: place.set, way, alternatives }
    }
  }

  none
}

fn is_same_path(first: [Step], second: [Step]) -> Bool {
  require first.size == second.size

  for at, step in first {
    if step.address != second[at].address { return false }
  }

  true
}

pub fn Cache.mark_used(edit self, place: Place) {
  proved require @is_filled(place)
  claim every trace: Trace { @has(trace) == (old self).has(trace) }

  edit traces = @sets[place.set]
  for way in place.way + 1..traces.size { traces.swap(way - 1, way) }
}

// If the trace's set is full, it replaces the least recently used one that isn't locked. If they're
// all locked, it's dropped.
pub fn Cache.insert(edit self, take trace: Trace) {
  claim every other: Trace {
    if @has(other) { other == old trace or (old self).has(other) }
  }

  // No locked trace is lost.
  claim every other: Trace {
    if (old self).has(other) and @is_locked(other) { @has(other) }
  }

  spec rivals = (old @sets)[(old self).set_for((old trace)[0].address)]
  claim if rivals.size == @ways and (every rival in rivals { @is_locked(rival.trace) }) {
    identical(self, old self)
  } else {
    @has(old trace)
      and @built == old @built + 1
      and @last_built == old trace
      and @has_made_room(old self, rivals)
  }

  set = @set_for(trace[0].address)
  if @sets[set].size == @ways {
    way = @sets[set].find_where(other => not @locked.has(other.trace[0].address)) else return
    evicted = @sets[set].remove(way)
    @last_evicted = proof_only(evicted.trace)
    @census.remove(evicted.trace)
    if edit @directory is some(directory) { directory.remove(evicted.serial) }
    @evicted += 1
  }

  // Without this halfway step, the search is long and sometimes fails.
  prove has_serials_below(@sets, @built)
    and if @directory is some(directory) { is_directory_of(directory, @sets, @built) }

  @last_built = proof_only(trace)
  @census.add(trace)
  if edit @directory is some(directory) {
    directory.add(@built, set, trace)
    if is_worn_out(directory, @census.held) { @directory = none }
  }

  @sets[set].push(Stored { serial: @built, trace })
  @built += 1
}

// A directory slows the storing of traces, and fills up with those that have gone. So it's dropped
// once that has cost a few times as much as it would to make another, if a write needs one.
fn is_worn_out(directory: Directory, held: Int) -> Bool {
  directory.steps_added / 4 - 4 * memory_words > held
}

spec fn Cache.is_locked(self, trace: Trace) -> Bool { @locked.has(trace[0].address) }

spec fn Cache.is_first_unlocked(self, traces: [Stored], way: Int) -> Bool {
  not @is_locked(traces[way].trace)
    and every earlier in 0..way { @is_locked(traces[earlier].trace) }
}

// Whether the first of these traces that isn't locked has been evicted, if they filled a set, and
// no other has gone.
spec fn Cache.has_made_room(self, before: Cache, rivals: [Stored]) -> Bool {
  is_full = rivals.size == @ways
  @evicted == before.evicted + Int(is_full)
    and (not is_full or any way, rival in rivals {
      @last_evicted == rival.trace and @is_first_unlocked(rivals, way)
    })
    and every trace: Trace {
      if before.has(trace) { @has(trace) or (is_full and @last_evicted == trace) }
    }
}

// Removes every trace that contains the word at this address. A locked trace goes too, or it would
// supply an instruction that's no longer in memory.
pub fn Cache.invalidate(edit self, address: Address) {
  claim every trace: Trace {
    @has(trace) == ((old self).has(trace) and not contains(trace, address))
  }

  claim terminates

  if not @holds(address) { return }

  var directory = @directory.take() else @make_directory()
  spec holders = directory.holders_of(address)
  for at in reverse 0..directory.holders_of(address).size {
    invariant directory.holders_of(address) == holders and @has_lost_only(old self, address)
    invariant every serial in holders[at..] { directory.set_of(serial) is none }

    @overwrite(directory.holders_of(address)[at], edit directory)
  }

  directory.clear(address)
  @directory = directory
}

// Whether the only change since `before` is that some traces that contain the address have gone.
spec fn Cache.has_lost_only(self, before: Cache, address: Address) -> Bool {
  every trace: Trace {
    if @has(trace) { before.has(trace) } else { not before.has(trace) or contains(trace, address) }
  }
}

fn Cache.make_directory(self) -> Directory {
  claim is_directory_of(result, @sets, @built)

  var directory = Directory()
  for set, traces in @sets {
    invariant is_directory_of(directory, @sets[..set], @built)
    invariant lists_only_stored(directory)

    for way, stored in traces {
      invariant is_directory_of(directory, @sets[..set] + [traces[..way]], @built)
      invariant lists_only_stored(directory)

      directory.add(stored.serial, set, stored.trace)
    }
  }

  directory
}

spec fn lists_only_stored(directory: Directory) -> Bool {
  every address: Address {
    every serial: Int {
      if directory.lists(serial, address) { directory.set_of(serial) is not none }
    }
  }
}

// Does nothing if the trace has already gone.
fn Cache.overwrite(edit self, serial: Int, edit directory: Directory) {
  proved require @directory is none and is_directory_of(directory, @sets, @built)
  claim @directory is none and is_directory_of(directory, @sets, @built)
  claim every other: Int {
    directory.set_of(other) == if other == serial { none } else { (old directory).set_of(other) }
  }

  claim every address: Address {
    directory.holders_of(address) == (old directory).holders_of(address)
      and (not directory.lists(serial, address) or @has_lost_only(old self, address))
  }

  set = directory.set_of(serial) else return
  found = @sets[set].find_last_where(stored => stored.serial == serial)
  prove found is not none  // So the panic can't happen.
  way = found else panic("the directory has each trace's set")
  @census.remove(@sets[set].remove(way).trace)
  directory.remove(serial)
  @overwritten += 1
}
