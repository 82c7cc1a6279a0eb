// A set-associative cache of traces. Several traces may start at one address, if they go on along
// different paths.
import ./census { Census, copies_in }
import ./config { Positive, SetCount }
import ./isa { Address, Step }

must only panic explicitly

// Decoded instructions, in the order in which they once ran. A branch's outcome is recorded as the
// address of the step after it, which also works for a return or a computed jump.
pub type Trace = List<Step> where it.size > 0

// Where a trace is. It's only good until the cache next changes.
pub data Place { set: Size, way: Size }

pub type Cache {
  // Each set is in order of use, with the most recent first.
  pub readonly sets: List<List<Trace>>,
  pub readonly ways: Positive,
  pub readonly locked: Set<Address>,  // A trace that starts at one of these is never evicted.
  pub readonly census: Census = Census(),
  pub readonly built: Int = 0,
  pub readonly evicted: Int = 0,
  pub readonly overwritten: Int = 0,
  pub readonly last_built: ProofOnly<Trace?> = proof_only(none),
  pub readonly last_evicted: ProofOnly<Trace?> = proof_only(none),
} where sets.size.is_power_of_two()
  // No set has more traces than it has ways.
  claim every traces in @sets { traces.size <= @ways }

  // Each trace is in the set where it will be looked for.
  claim every set, traces in @sets {
    every trace in traces { @set_for(trace[0].address) == set }
  }

  // It never grows.
  claim every method { @sets.size == old @sets.size and @ways == old @ways }

  // Its locks never change.
  claim every method { identical(@locked, old @locked) }

  // The census counts exactly the copies that are in the traces.
  claim every address: Address {
    @census.copies_of(address) == @sets.sum(traces => copies_in_set(traces, address))
  }

  claim every method { @census.has_peaks_since(old @census) }

  // Each trace that was built is still here, or was counted when it went.
  claim @built == @sets.sum(traces => traces.size) + @evicted + @overwritten

spec fn copies_in_set(traces: [Trace], address: Address) -> Int {
  traces.sum(trace => copies_in(trace, address))
}

pub spec fn Cache.has(self, trace: Trace) -> Bool {
  any traces in @sets { traces.has(trace) }
}

pub spec fn contains(steps: [Step], address: Address) -> Bool {
  any step in steps { step.address == address }
}

pub fn Cache.new(sets: SetCount, ways: Positive, take locked: Set<Address>) -> Cache {
  claim every trace: Trace { not result.has(trace) }
  claim result.sets.size == sets and result.ways == ways and identical(result.locked, old locked)

  Cache { sets: List.filled(sets, []), ways, locked }
}

fn Cache.set_for(self, start: Address) -> Size { Int(start / 4) & (@sets.size - 1) }

pub spec fn Cache.has_none_from(self, start: Address) -> Bool {
  every trace: Trace {
    if @has(trace) { trace[0].address != start }
  }
}

pub spec fn Cache.is_filled(self, place: Place) -> Bool {
  place.set < @sets.size and place.way < @sets[place.set].size
}

pub fn Cache.trace(self, place: Place) -> [Step] {
  proved require @is_filled(place)

  @sets[place.set][place.way]
}

// Whether any trace contains the word at this address.
pub fn Cache.holds(self, address: Address) -> Bool {
  claim if not result {
    every trace: Trace {
      if @has(trace) { not contains(trace, address) }
    }
  }

  @census.copies_of(address) > 0
}

// Finds the most recently used trace that starts at this address.
pub fn Cache.find(self, start: Address) -> Place? {
  claim if result is some(found) { @is_filled(found) and @trace(found)[0].address == start }
  claim (result is none) == @has_none_from(start)

  set = @set_for(start)
  Place { set, way: try @sets[set].find_where(trace => trace[0].address == start) }
}

// The real path followed a trace for `used` steps, and then left it for `next`. This finds a trace
// that goes the same way. Those before `place` in the set have already been ruled out.
pub fn Cache.find_other_path(self, place: Place, used: Size, next: Address) -> Place? {
  proved require @is_filled(place) and used <= @trace(place).size
  claim if result is some(found) {
    @is_filled(found) and @trace(found).size > used and @trace(found)[used].address == next
  }

  traces = @sets[place.set]
  path = traces[place.way][..used]
  for way in place.way + 1..traces.size {
    other = traces[way]
    if other.size > used and other[used].address == next and is_same_path(other[..used], path) {
      return Place { set: place.set, way }
    }
  }

  none
}

fn is_same_path(first: [Step], second: [Step]) -> Bool {
  require first.size == second.size

  for at, step in first {
    if step.address != second[at].address { return false }
  }

  true
}

pub fn Cache.mark_used(edit self, place: Place) {
  proved require @is_filled(place)
  claim every trace: Trace { @has(trace) == (old self).has(trace) }

  edit traces = @sets[place.set]
  for way in reverse 0..place.way { traces.swap(way, way + 1) }
}

// If the trace's set is full, it replaces the least recently used one that isn't locked. If they're
// all locked, it's dropped.
pub fn Cache.insert(edit self, take trace: Trace) {
  claim every other: Trace {
    if @has(other) { other == old trace or (old self).has(other) }
  }

  // No locked trace is lost.
  claim every other: Trace {
    if (old self).has(other) and @is_locked(other) { @has(other) }
  }

  spec rivals = (old @sets)[(old self).set_for((old trace)[0].address)]
  claim if rivals.size == @ways and (every rival in rivals { @is_locked(rival) }) {
    identical(self, old self)
  } else {
    @has(old trace)
      and @built == old @built + 1
      and @last_built == old trace
      and @has_made_room(old self, rivals)
  }

  edit traces = @sets[@set_for(trace[0].address)]
  if traces.size == @ways {
    way = traces.find_last_where(other => not @locked.has(other[0].address)) else return
    @last_evicted = proof_only(traces[way])
    @census.remove(traces.remove(way))
    @evicted += 1
  }

  @last_built = proof_only(trace)
  @census.add(trace)
  traces.insert(0, trace)
  @built += 1
}

spec fn Cache.is_locked(self, trace: Trace) -> Bool { @locked.has(trace[0].address) }

spec fn Cache.is_last_unlocked(self, traces: [Trace], way: Int) -> Bool {
  not @is_locked(traces[way]) and every later in way + 1..traces.size { @is_locked(traces[later]) }
}

// Whether the last of these traces that isn't locked has been evicted, if they filled a set, and no
// other has gone.
spec fn Cache.has_made_room(self, before: Cache, rivals: [Trace]) -> Bool {
  is_full = rivals.size == @ways
  @evicted == before.evicted + Int(is_full)
    and (not is_full
      or any way, rival in rivals { @last_evicted == rival and @is_last_unlocked(rivals, way) })
    and every trace: Trace {
      if before.has(trace) { @has(trace) or (is_full and @last_evicted == trace) }
    }
}

// Removes every trace that contains the word at this address. Such a trace usually starts nearby,
// so the search works outward from the address's own set, until the census has no copy left.
// A locked trace goes too, or it would supply an instruction that's no longer in memory.
pub fn Cache.invalidate(edit self, address: Address) {
  claim every trace: Trace {
    @has(trace) == ((old self).has(trace) and not contains(trace, address))
  }

  claim terminates

  home = @set_for(address)
  for turn in 0..@sets.size {
    invariant @sets.size == old @sets.size and @has_lost_only(old self, address)
    invariant every set, traces in @sets {
      if turn_of(set, home, @sets.size) < turn { are_without(traces, address) }
    }

    if not @holds(address) { return }
    @invalidate_in(set_to_search(turn, home, @sets.size), address)
  }
}

// The search tries the sets at offsets 0, -1, 1, -2, 2 and so on, and wraps at the ends.
fn set_to_search(turn: Size, home: Size, sets: Size) -> Size {
  require turn < sets and home < sets
  claim result < sets
  claim every set in 0..sets { (turn_of(set, home, sets) == turn) == (set == result) }

  ahead = if turn % 2 == 0 { turn / 2 } else { sets - 1 - turn / 2 }
  if home + ahead < sets { home + ahead } else { home + ahead - sets }
}

// The turn at which the search reaches a set.
spec fn turn_of(set: Int, home: Int, sets: Int) -> Int {
  claim if 0 <= set < sets and 0 <= home < sets { 0 <= result < sets }

  ahead = if set >= home { set - home } else { set - home + sets }
  min(2 * ahead, 2 * (sets - ahead) - 1)
}

spec fn are_without(traces: [Trace], address: Address) -> Bool {
  every trace in traces { not contains(trace, address) }
}

// Whether the only change since `before` is that some traces that contain the address have gone.
spec fn Cache.has_lost_only(self, before: Cache, address: Address) -> Bool {
  every trace: Trace {
    if @has(trace) { before.has(trace) } else { not before.has(trace) or contains(trace, address) }
  }
}

fn Cache.invalidate_in(edit self, set: Size, address: Address) {
  require set < @sets.size
  claim @has_lost_only(old self, address)
  claim are_without(@sets[set], address)
  claim every other, traces in @sets { other == set or traces == (old @sets)[other] }

  for way in reverse 0..@sets[set].size {
    invariant @sets.size == old @sets.size and way <= @sets[set].size
    invariant every later in way..@sets[set].size { not contains(@sets[set][later], address) }

    if @sets[set][way].any(step => step.address == address) {
      @census.remove(@sets[set].remove(way))
      @overwritten += 1
    }
  }
}
