// The sizes of the hardware that's being measured.
import cli
import ./isa { memory_words }

pub type Positive = Int where it >= 1, "must be at least 1"

// A trace's set is chosen by the word that it starts at, so no more sets than that could be used.
pub type SetCount = Int
  where 1 <= it <= memory_words and it.is_power_of_two(), "must be a power of two, up to 16384"

// The comments beside the fields are the command line's help.
pub data Config {
  sets: SetCount = 64,      // sets in the cache
  ways: Positive = 4,       // traces in each set
  width: Positive = 16,     // most instructions in a cycle or a trace
  branches: Positive = 3,   // most conditional branches in a cycle or a trace
  limit: Positive? = none,  // stop after this many instructions
}

pub Config is cli.Cli
