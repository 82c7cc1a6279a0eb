// A plain interpreter of the machine's bytes, and random programs to run on it. It's written from
// README.md's table of instructions, and shares no code with the emulator.
import random

// One completed instruction. `written` has the addresses of the bytes that it stored.
pub data Completed { address: Int, word: Int, next: Int, written: List<Int>, output: Int? }

// `faulted_at` is the address of the instruction after these, if it couldn't complete.
pub data Execution { completed: List<Completed>, faulted_at: Int? }

type Interpreter { memory: Map<Int, Int> = Map(), registers: [Int; 16] = [0; 16] }

pub fn execute(image: [u8], limit: Int) -> Execution {
  var interpreter = Interpreter {}, completed = List<Completed>(), address = 0
  for at, byte in image { interpreter.memory[at] = byte }
  while completed.size < limit {
    done = interpreter.step(address) else return Execution { completed, faulted_at: address }
    completed.push(done)
    if done.word == 1 { break }
    address = done.next
  }

  Execution { completed, faulted_at: none }
}

fn signed(n: Int, bits: Int) -> Int {
  half = 1 << (bits - 1)
  (n + half).floor_mod(2 * half) - half
}

fn Interpreter.read(self, address: Int, size: Int) -> Int {
  var value = 0
  for at in reverse address..address + size { value = value * 256 + (@memory.get(at) else 0) }
  value
}

fn is_legal(opcode: Int, a: Int, b: Int, operand: Int) -> Bool {
  match opcode {
    1 | 26 => a == 0 and b == 0 and operand == 0
    2 | 27 => b == 0 and operand == 0
    3..=10 => operand < 16
    11 => b == 0
    12 | 13 | 16..=19 => true
    14 | 15 => operand < 32
    20..=23 => operand % 4 == 0
    24 | 25 => a == 0 and b == 0 and operand % 4 == 0
    else => false
  }
}

// Returns none for a fault.
fn Interpreter.step(edit self, address: Int) -> Completed? {
  word = @read(address, 4)
  (opcode, a, b, operand) = (word % 256, word / 256 % 16, word / 4096 % 16, word / 65536)
  if not is_legal(opcode, a, b, operand) { return none }

  (x, y, z) = (@registers[a], @registers[b], @registers[operand % 16])
  place = (y + signed(operand, 16)).floor_mod(65536)
  if opcode is 6 | 7 and z == 0 { return none }
  if opcode is 16 | 18 and place % 4 != 0 { return none }

  following = (address + 4) % 65536
  next = match opcode {
    20 if x == y => operand
    21 if x != y => operand
    22 if x < y => operand
    23 if x >= y => operand
    24 | 25 => operand
    26 => @registers[15].floor_mod(65536)
    27 => x.floor_mod(65536)
    else => following
  }

  if next % 4 != 0 { return none }

  value = match opcode {
    3 => y + z
    4 => y - z
    5 => y * z
    6 => y / z
    7 => y % z
    8 => y & z
    9 => y | z
    10 => y ^ z
    11 => operand
    12 => y + signed(operand, 16)
    13 => y & operand
    14 => y * (1 << operand)
    15 => y.floor_mod(1 << 32) / (1 << operand)
    16 => @read(place, 4)
    17 => @read(place, 1)
    else => x
  }

  if a != 0 { @registers[a] = signed(value, 32) }
  if opcode == 25 { @registers[15] = following }

  written = List.filled_by(if opcode == 18 { 4 } else { Int(opcode == 19) }, at => place + at)
  for at, byte in written { @memory[byte] = (x >> (8 * at)).floor_mod(256) }
  Completed { address, word, next, written, output: if opcode == 2 { x } else { none } }
}

fn word_of(opcode: Int, a: Int, b: Int, operand: Int) -> u32 {
  u32(opcode + a * 256 + b * 4096 + operand * 65536)
}

fn copy_word(from: Int, to: Int) -> List<u32> { [word_of(16, 7, 0, from), word_of(18, 7, 0, to)] }

// Stores the value that a byte already has.
fn rewrite_byte(address: Int) -> List<u32> {
  [word_of(17, 7, 0, address), word_of(19, 7, 0, address)]
}

// A stretch of about `size` words of code, from the address `start`.
data Region { start: Int, size: Int }

// A short program that loops, branches on changing data, calls and rewrites itself. Most run for a
// long time, and some fault or halt.
pub fn random_program(seed: u64) -> List<u8> {
  var rng = random.new(seed)
  size = rng.between(8, 50)
  program_in(edit rng, [Region { start: 0, size }])
}

// The same, but in several regions all over memory, which jump to and rewrite one another. So a
// trace may start far from a word that it contains. The last region is at the top of memory.
pub fn scattered_program(seed: u64) -> List<u8> {
  var rng = random.new(seed), starts: List<Int> = [0]
  for _ in 0..rng.between(1, 3) {
    // Regions that are a multiple of 4 KiB apart compete for the same sets.
    starts.push(4096 * rng.between(1, 14) + if rng.chance(0.5) { 0 } else { 4 * rng.below(1024) })
  }

  starts.push(65536 - 4 * 23)  // No region is longer than 23 words.
  regions = starts.map(start => Region { start, size: rng.between(5, 12) })
  program_in(edit rng, regions)
}

// Each region ends by jumping to the next, and the last goes back to just after the four `li`s.
fn program_in(edit rng: random.Rng, regions: [Region]) -> List<u8> {
  var image = List<u8>()
  for index, region in regions {
    var words = List<u32>()
    if index == 0 {
      for register in 1..=4 { words.push(word_of(11, register, 0, rng.below(65536))) }
    }

    while words.size < region.size {
      other = regions[words.size % regions.size]
      words.append(random_piece(edit rng, region, words.size, other))
    }

    // Short regions seldom write to one another by chance.
    previous = regions[(index - 1).floor_mod(regions.size)]
    if previous != region and rng.chance(0.5) {
      words.append(rewrite_byte(previous.start + rng.below(4 * previous.size)))
    }

    // Each turn of the main loop changes the registers that the branches test.
    for register in 1..=4 {
      words.push(word_of(12, register, register, rng.below(65536)))
    }

    words.push(word_of(24, 0, 0, regions.get(index + 1)?.start else 16))
    image.grow_to(max(image.size, region.start + 4 * words.size), 0)
    for at, word in words { image.store_le32(region.start + 4 * at, word) }
  }

  image
}

// A few instructions to put at word `at` of a region. They may write to or jump into `other`.
fn random_piece(edit rng: random.Rng, region: Region, at: Int, other: Region) -> List<u32> {
  (a, b, c) = (rng.between(1, 4), rng.below(5), rng.between(1, 4))
  here = region.start + 4 * at
  code = other.start + 4 * rng.below(other.size)
  onward = region.start + 4 * min(at + rng.between(3, 7), region.size)
  target = if rng.chance(0.9) { onward } else { code }
  match rng.below(102) {
    0..=11 => [word_of(rng.between(3, 10), 7, b, c), word_of(2, 7, 0, 0)]
    12..=23 => [word_of(12, a, a, rng.below(65536))]
    24..=28 => [word_of(rng.between(13, 15), 7, b, rng.below(32)), word_of(2, 7, 0, 0)]
    29..=56 => [word_of(13, 5, a, 1 << rng.below(12)), word_of(rng.between(20, 21), 5, 0, target)]
    57..=62 => [word_of(rng.between(20, 23), a, b, target)]
    63..=67 => [word_of(rng.between(24, 25), 0, 0, target)]
    68..=71 => [word_of(25, 0, 0, here + 8), word_of(24, 0, 0, onward), word_of(26, 0, 0, 0)]
    72..=75 => [word_of(13, 6, a, 12), word_of(12, 6, 6, onward), word_of(27, 6, 0, 0)]
    76..=80 => copy_word(region.start + 4 * rng.below(region.size), code)
    81..=84 => rewrite_byte(code + c - 1)

    // This sometimes changes the operand of the instruction right after the store.
    85..=91 => [
      word_of(13, 5, a, 256 << rng.below(4)),
      word_of(12, 5, 5, here + 14),
      word_of(19, c, 5, 4 * Int(rng.chance(0.1))),
      word_of(11, 7, 0, 0),
      word_of(2, 7, 0, 0),
    ]
    92 => [word_of(19, a, 0, code + rng.below(4))]
    93..=98 => [word_of(rng.between(16, 19), 7, b * Int(rng.chance(0.1)), 1000 + 4 * c)]

    // This divides by zero now and then, so it's usually in a trace by the time that it faults.
    99..=100 => [word_of(13, 5, a, 0x70), word_of(6, 7, b, 5)]
    else => [word_of(1, 0, 0, 0)]
  }
}

// Addresses to lock: a random share of those that complete, in any order and with repeats.
pub fn random_starts(execution: Execution, seed: u64) -> List<Int> {
  var rng = random.new(seed)
  addresses = Set.of(execution.completed.map(done => done.address)).keys()
  List.filled_by(rng.below(2 * addresses.size + 1), _ => addresses[rng.below(addresses.size)])
}
