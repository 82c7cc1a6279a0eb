import ./isa { Instruction }

fn trace_of(addresses: [Address]) -> Trace {
  addresses.map(address => Step { address, instruction: Instruction { op: :add } })
}

fn cache_with(
  sets: SetCount,
  ways: Positive,
  paths: [List<Address>],
  locked: [Address] = [],
) -> Cache {
  var cache = Cache(sets, ways, Set.of(locked))
  for path in paths { cache.insert(trace_of(path)) }
  cache
}

// By set, and then most recent first.
fn Cache.paths(self) -> List<List<Address>> {
  @sets.flat_map(traces => traces.reversed().map(stored => stored.trace.map(step => step.address)))
}

test "a trace is found only by its first address" {
  cache = cache_with(2, 2, [[4, 40], [12, 16], [8]])
  expect cache.find(4) == Place { set: 1, way: 0, alternatives: 0 }
  expect cache.find(8) == Place { set: 0, way: 0, alternatives: 0 }
  expect cache.find(40) is none
}

test "another path has to share all the steps that were used" {
  cache = cache_with(1, 5, [[0, 4, 40], [8, 4, 40], [0, 20, 40], [0, 4], [0, 4, 8]])
  first = Place { set: 0, way: 4, alternatives: 3 }
  expect cache.find(0) == first
  expect cache.find_other_path(first, 2, 40) == Place { set: 0, way: 0, alternatives: 0 }
  expect cache.find_other_path(first, 2, 44) is none
}

test "a full set gives up the trace that was used least recently" {
  var cache = cache_with(1, 3, [[0], [4], [8]])
  cache.mark_used(Place { set: 0, way: 0, alternatives: 0 })
  cache.insert(trace_of([12]))
  expect cache.paths() == [[12], [0], [8]]
  expect cache.built == 4 and cache.evicted == 1 and not cache.holds(4)
}

test "a full set passes over its locked traces, but not one that only goes through a lock" {
  cache = cache_with(1, 4, [[0, 4], [0, 8], [4, 0], [8], [12]], locked: [0])
  expect cache.paths() == [[12], [8], [0, 8], [0, 4]]
  expect cache.built == 5 and cache.evicted == 1
}

test "a set that's full of locked traces drops a new one, even if that would be locked" {
  start: Address = each(0, 8, 16)
  cache = cache_with(2, 2, [[0, 4], [8], [start, 8], [4]], locked: [0, 8])
  expect cache.paths() == [[8], [0, 4], [4]]
  expect cache.built == 3 and cache.evicted == 0
  expect cache.census.held == 4 and cache.census.peak_of(8)?.copies == 1
}

test "a write removes a locked trace, and the next one from its address is locked too" {
  var cache = cache_with(1, 1, [[0, 4]], locked: [0])
  cache.invalidate(4)
  expect cache.paths().is_empty() and cache.overwritten == 1

  cache.insert(trace_of([0, 8]))
  cache.insert(trace_of([12]))
  expect cache.paths() == [[0, 8]]
}

test "a write removes the traces that contain its word, and not those that jump over it" {
  var cache = cache_with(2, 4, [[8, 12], [0, 8, 0, 8], [4, 12], [20, 4, 8]])
  cache.invalidate(8)
  expect cache.paths() == [[4, 12]]
  expect cache.overwritten == 3
}

test "the census counts copies within a trace and across traces, and remembers the most" {
  var cache = cache_with(2, 4, [[0, 4, 0, 4], [4, 8]])
  expect cache.census.held == 6 and cache.census.duplicates == 3

  cache.invalidate(0)
  expect cache.census.held == 2 and cache.census.duplicates == 0
  expect cache.census.peak_of(4)?.copies == 3 and cache.census.peak_of(12) is none
}

test "a write reaches a trace in any set" {
  var cache = cache_with(8, 1, [[u16(4 * each(0..8)), 100]])
  cache.invalidate(100)
  expect cache.paths().is_empty()
}

test "in the largest cache, a write reaches a trace that starts anywhere, near or far" {
  places: [Address] = [0, 4, 0x7ffc, 0x8000, 0x8004, 0xfffc]
  written = each(places)
  var cache = cache_with(16384, 1, [[each(places), written], [8]])
  cache.invalidate(written)
  expect cache.paths() == [[8]]
}

test "a write passes over traces that were evicted or overwritten since the last one" {
  var cache = cache_with(1, 3, [[0, 100], [4, 100, 104], [8, 104]])
  cache.invalidate(0)
  cache.invalidate(4)
  for start in [12, 16, 20] { cache.insert(trace_of([u16(start), 100])) }
  cache.insert(trace_of([24, 104]))
  expect cache.paths() == [[24, 104], [20, 100], [16, 100]]

  cache.invalidate(104)
  expect cache.paths() == [[20, 100], [16, 100]]
  expect cache.overwritten == 3 and cache.evicted == 2
}

test "the directory's index is only kept while code is written, and a later write makes another" {
  var cache = cache_with(2, 1, [[0, 100], [4, 104]])
  cache.invalidate(200)
  expect not cache.directory.has_index()

  cache.invalidate(100)
  expect cache.directory.has_index()

  for _ in 0..300 { cache.insert(trace_of(List.filled(1000, 8))) }
  expect not cache.directory.has_index()

  cache.insert(trace_of([16, 104]))
  cache.invalidate(104)
  expect cache.paths().is_empty() and cache.overwritten == 3
}
