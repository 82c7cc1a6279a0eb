// Counts the copies of each instruction that the cache holds, and the traces that start at it.
import ./isa { Address, Instruction, Step, memory_words }

// The most copies of one address that were held at once, and the instruction that it had then.
pub data Peak { copies: Int, instruction: Instruction }

type Copies = List<Int> where it.size == memory_words
type Peaks = List<Peak?> where it.size == memory_words

pub type Census {
  copies: Copies = List.filled(memory_words, 0),
  starts: Copies = List.filled(memory_words, 0),
  peaks: Peaks = List.filled(memory_words, none),
  pub readonly held: Int = 0,        // Every copy of every instruction.
  pub readonly duplicates: Int = 0,  // Those beyond the first at each address.
}
  claim @held == @copies.sum()
  claim @duplicates == @copies.sum(copies => max(copies - 1, 0))
  claim every word in 0..memory_words { @copies[word] <= (@peaks[word]?.copies else 0) }
  claim every method { @has_peaks_since(old self) }

pub spec fn Census.most_copies_of(self, address: Address) -> Int {
  @peaks[address / 4]?.copies else 0
}

// Whether each peak has risen just as far as the copies have since `before`.
pub spec fn Census.has_peaks_since(self, before: Census) -> Bool {
  every address: Address {
    @most_copies_of(address) == max(before.most_copies_of(address), @copies[address / 4])
  }
}

pub spec fn copies_in(steps: [Step], address: Address) -> Int {
  steps.count(step => step.address == address)
}

pub fn Census.new() -> Census { Census {} }

pub fn Census.copies_of(self, address: Address) -> Int { @copies[address / 4] }

pub fn Census.traces_from(self, start: Address) -> Int { @starts[start / 4] }

// Returns none for an address that was never stored.
pub fn Census.peak_of(self, address: Address) -> Peak? { @peaks[address / 4] }

pub fn Census.add(edit self, steps: [Step]) {
  require steps.size > 0
  claim every address: Address {
    @copies_of(address) == (old self).copies_of(address) + copies_in(steps, address)
  }

  claim every address: Address {
    @traces_from(address) == (old self).traces_from(address) + Int(steps[0].address == address)
  }

  @starts[steps[0].address / 4] += 1
  for at, step in steps {
    invariant every address: Address {
      @copies_of(address) == (old self).copies_of(address) + copies_in(steps[..at], address)
    }

    word = step.address / 4
    copies = @copies[word] + 1
    @copies[word] = copies
    @held += 1
    @duplicates += Int(copies > 1)
    if copies > (@peaks[word]?.copies else 0) {
      @peaks[word] = Peak { copies, instruction: step.instruction }
    }
  }
}

pub fn Census.remove(edit self, steps: [Step]) {
  require steps.size > 0
  claim every address: Address {
    @copies_of(address) == (old self).copies_of(address) - copies_in(steps, address)
  }

  claim every address: Address {
    @traces_from(address) == (old self).traces_from(address) - Int(steps[0].address == address)
  }

  @starts[steps[0].address / 4] -= 1
  for at, step in steps {
    invariant every address: Address {
      @copies_of(address) == (old self).copies_of(address) - copies_in(steps[..at], address)
    }

    word = step.address / 4
    @duplicates -= Int(@copies[word] > 1)
    @copies[word] -= 1
    @held -= 1
  }
}
