// A set-associative cache of traces. Several traces may start at one address, if they go on along
// different paths.
import ./census { Census, copies_in }
import ./config { Positive, SetCount }
import ./directory { Directory, has_no_holder }
import ./isa { Address, Step }
import ./trace { Stored, Trace, contains }

must only panic explicitly

// Where a trace is, and how many traces from the same address were used less recently. It's only
// good until the cache next changes.
pub data Place { set: Size, way: Size, alternatives: Int }

pub type Cache {
  // Each set is in order of use, with the most recent last, where it's cheapest to add and remove.
  pub readonly sets: List<List<Stored>>,
  pub readonly ways: Positive,
  pub readonly locked: Set<Address>,  // A trace that starts at one of these is never evicted.
  pub readonly census: Census = Census(),
  directory: Directory = Directory(),
  pub readonly built: Int = 0,
  pub readonly evicted: Int = 0,
  pub readonly overwritten: Int = 0,
  pub readonly last_built: ProofOnly<Trace?> = proof_only(none),
  pub readonly last_evicted: ProofOnly<Trace?> = proof_only(none),
} where sets.size.is_power_of_two()
  // No set has more traces than it has ways.
  claim every traces in @sets { traces.size <= @ways }

  // Each trace is in the set where it will be looked for.
  claim every set, traces in @sets {
    every stored in traces { @set_for(stored.trace[0].address) == set }
  }

  // It never grows.
  claim every method { @sets.size == old @sets.size and @ways == old @ways }

  // Its locks never change.
  claim every method { identical(@locked, old @locked) }

  // The census counts exactly the copies that are in the traces.
  claim every address: Address {
    @census.copies_of(address) == @sets.sum(traces => copies_in_set(traces, address))
  }

  claim every address: Address {
    @census.traces_from(address) == @sets.sum(traces => starts_in_set(traces, address))
  }

  claim every method { @census.has_peaks_since(old @census) }

  // Each trace that was built is still here, or was counted when it went.
  claim @built == @sets.sum(traces => traces.size) + @evicted + @overwritten

  claim @directory.describes(@sets, @built)

spec fn copies_in_set(traces: [Stored], address: Address) -> Int {
  traces.sum(stored => copies_in(stored.trace, address))
}

spec fn starts_in_set(traces: [Stored], address: Address) -> Int {
  traces.count(stored => stored.trace[0].address == address)
}

pub spec fn Cache.has(self, trace: Trace) -> Bool {
  any traces in @sets {
    any stored in traces { stored.trace == trace }
  }
}

pub fn Cache.new(sets: SetCount, ways: Positive, take locked: Set<Address>) -> Cache {
  claim every trace: Trace { not result.has(trace) }
  claim result.sets.size == sets and result.ways == ways and identical(result.locked, old locked)

  Cache { sets: List.filled(sets, []), ways, locked }
}

fn Cache.set_for(self, start: Address) -> Size { Int(start / 4) & (@sets.size - 1) }

pub spec fn Cache.has_none_from(self, start: Address) -> Bool {
  every trace: Trace {
    if @has(trace) { trace[0].address != start }
  }
}

pub spec fn Cache.is_filled(self, place: Place) -> Bool {
  place.set < @sets.size and place.way < @sets[place.set].size
}

pub fn Cache.trace(self, place: Place) -> [Step] {
  proved require @is_filled(place)

  @sets[place.set][place.way].trace
}

// Whether any trace contains the word at this address.
pub fn Cache.holds(self, address: Address) -> Bool {
  claim if not result {
    every trace: Trace {
      if @has(trace) { not contains(trace, address) }
    }
  }

  @census.copies_of(address) > 0
}

// Finds the most recently used trace that starts at this address.
pub fn Cache.find(self, start: Address) -> Place? {
  claim if result is some(found) { @is_filled(found) and @trace(found)[0].address == start }
  claim (result is none) == @has_none_from(start)

  count = @census.traces_from(start)
  if count == 0 { return none }

  set = @set_for(start)
  way = try @sets[set].find_last_where(stored => stored.trace[0].address == start)
  Place { set, way, alternatives: count - 1 }
}

// The real path followed a trace for `used` steps, and then left it for `next`. This finds a trace
// that goes the same way. Those after `place` in the set have already been ruled out.
pub fn Cache.find_other_path(self, place: Place, used: Size, next: Address) -> Place? {
  proved require @is_filled(place) and 0 < used <= @trace(place).size
  claim if result is some(found) {
    @is_filled(found) and @trace(found).size > used and @trace(found)[used].address == next
  }

  traces = @sets[place.set]
  path = traces[place.way].trace[..used]
  var alternatives = place.alternatives
  for way in reverse 0..place.way {
    if alternatives <= 0 { break }
    other = traces[way].trace
    if other[0].address != path[0].address { continue }

    alternatives -= 1
    if other.size > used and other[used].address == next and is_same_path(other[..used], path) {
      return Place { set: place.set, way, alternatives }
    }
  }

  none
}

fn is_same_path(first: [Step], second: [Step]) -> Bool {
  require first.size == second.size

  for at, step in first {
    if step.address != second[at].address { return false }
  }

  true
}

pub fn Cache.mark_used(edit self, place: Place) {
  proved require @is_filled(place)
  claim every trace: Trace { @has(trace) == (old self).has(trace) }

  edit traces = @sets[place.set]
  for way in place.way + 1..traces.size { traces.swap(way - 1, way) }
}

// If the trace's set is full, it replaces the least recently used one that isn't locked. If they're
// all locked, it's dropped.
pub fn Cache.insert(edit self, take trace: Trace) {
  claim every other: Trace {
    if @has(other) { other == old trace or (old self).has(other) }
  }

  // No locked trace is lost.
  claim every other: Trace {
    if (old self).has(other) and @is_locked(other) { @has(other) }
  }

  spec rivals = (old @sets)[(old self).set_for((old trace)[0].address)]
  claim if rivals.size == @ways and (every rival in rivals { @is_locked(rival.trace) }) {
    identical(self, old self)
  } else {
    @has(old trace)
      and @built == old @built + 1
      and @last_built == old trace
      and @has_made_room(old self, rivals)
  }

  set = @set_for(trace[0].address)
  if @sets[set].size == @ways {
    way = @sets[set].find_where(other => not @locked.has(other.trace[0].address)) else return
    @remove(set, way, :evicted)
  }

  @add(set, trace)
}

// A trace only enters the cache by `add`, and only leaves by `remove`, so these two keep the sets,
// the census and the directory in step. They're inline because both may run on nearly every cycle.
inline fn Cache.add(edit self, set: Size, take trace: Trace) {
  proved require set == @set_for(trace[0].address) and @sets[set].size < @ways

  @last_built = proof_only(trace)
  stored = Stored { serial: @built, trace }
  @census.add(stored.trace)
  @directory.add(stored, set, @census.held)
  @sets[set].push(stored)
  @built += 1
}

type Removal = evicted | overwritten

inline fn Cache.remove(edit self, set: Size, way: Size, reason: Removal) {
  proved require set < @sets.size and way < @sets[set].size

  stored = @sets[set].remove(way)
  @census.remove(stored.trace)
  @directory.remove(stored.serial)
  match reason {
    :evicted => {
      @evicted += 1
      @last_evicted = proof_only(stored.trace)
    }
    :overwritten => @overwritten += 1
  }
}

spec fn Cache.is_locked(self, trace: Trace) -> Bool { @locked.has(trace[0].address) }

spec fn Cache.is_first_unlocked(self, traces: [Stored], way: Int) -> Bool {
  not @is_locked(traces[way].trace)
    and every earlier in 0..way { @is_locked(traces[earlier].trace) }
}

// Whether the first of these traces that isn't locked has been evicted, if they filled a set, and
// no other has gone.
spec fn Cache.has_made_room(self, before: Cache, rivals: [Stored]) -> Bool {
  is_full = rivals.size == @ways
  @evicted == before.evicted + Int(is_full)
    and (not is_full or any way, rival in rivals {
      @last_evicted == rival.trace and @is_first_unlocked(rivals, way)
    })
    and every trace: Trace {
      if before.has(trace) { @has(trace) or (is_full and @last_evicted == trace) }
    }
}

// Removes every trace that contains the word at this address. A locked trace goes too, or it would
// supply an instruction that's no longer in memory.
pub fn Cache.invalidate(edit self, address: Address) {
  claim every trace: Trace {
    @has(trace) == ((old self).has(trace) and not contains(trace, address))
  }

  claim @evicted == old @evicted
  claim terminates

  if not @holds(address) { return }

  @directory.ensure_index(@sets, @built)
  spec holders = @directory.holders_of(address)
  for at in reverse 0..@directory.holders_of(address).size {
    invariant @directory.has_index() and @directory.holders_of(address) == holders
    invariant @has_lost_only(old self, address)

    // The prover can find this by itself, but it's what the lemma below needs.
    invariant every serial in holders[at..] { @directory.set_of(serial) is none }

    @remove_overwritten(@directory.holders_of(address)[at])
  }

  proof has_no_holder(@directory, @sets, @built, address)
  @directory.clear(address)
}

// Whether the only change since `before` is that some traces that contain the address have gone.
spec fn Cache.has_lost_only(self, before: Cache, address: Address) -> Bool {
  every trace: Trace {
    if @has(trace) { before.has(trace) } else { not before.has(trace) or contains(trace, address) }
  }
}

// Does nothing if the trace has already gone.
fn Cache.remove_overwritten(edit self, serial: Int) {
  proved require @directory.has_index()
  claim @directory.has_index() and @evicted == old @evicted
  claim every other: Int {
    @directory.set_of(other) == if other == serial { none } else { (old @directory).set_of(other) }
  }

  claim every address: Address {
    @directory.holders_of(address) == (old @directory).holders_of(address)
      and (not @directory.holders_of(address).has(serial) or @has_lost_only(old self, address))
  }

  set = @directory.set_of(serial) else return
  found = @sets[set].find_last_where(stored => stored.serial == serial)
  prove found is not none  // So the panic can't happen.
  way = found else panic("the directory has each trace's set")
  @remove(set, way, :overwritten)
}
