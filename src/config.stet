// The settings of a run, and the values that each may have: the hardware's sizes, the locks, the
// limit on instructions and the predictor.
import cli
import ./isa { Address, address_text, memory_words }

pub type Positive = Int where it >= 1, "must be at least 1"

// A trace's set is chosen by the word that it starts at, so no more sets than that could be used.
pub type SetCount = Int
  where 1 <= it <= memory_words and it.is_power_of_two(), "must be a power of two, up to 16384"

pub type PredictorKind = perfect | static | bimodal | gshare
pub type Penalty = Int where 0 <= it <= 1000, "must be from 0 to 1000"

pub type CounterCount = Int
  where 1 <= it <= 65536 and it.is_power_of_two(), "must be a power of two, up to 65536"

pub type HistoryBits = Int where 0 <= it <= 16, "must be from 0 to 16"
pub type ReturnCount = Int where 0 <= it <= 1000, "must be from 0 to 1000"

pub data Prediction {
  predictor: PredictorKind = :perfect,  // how the next address is guessed
  penalty: Penalty = 10,                // cycles lost to each wrong guess
  counters: CounterCount = 1024,        // counters in bimodal and gshare
  history: HistoryBits = 8,             // branch outcomes that gshare remembers
  returns: ReturnCount = 16,            // return addresses that are remembered
}

// Locks every trace that starts at this address.
pub data Lock { address: Address }

pub Lock is Shown {
  fn text(self) -> Text { address_text(@address) }
}

pub Lock is FromText {
  misfit = "must be a multiple of 4 from 0 to 0xfffc, in decimal or 0x hexadecimal"

  fn read(text: Str) -> Lock? {
    number = if text.strip_prefix("0x") is some(hex) {
      hex.parse_digits(16)
    } else {
      text.parse_digits(10)
    }

    Lock { address: try Address.of(try number) }
  }
}

// The comments beside the fields are the command line's help.
pub data Config {
  sets: SetCount = 64,      // sets in the cache
  ways: Positive = 4,       // traces in each set
  width: Positive = 16,     // most instructions in a cycle or a trace
  branches: Positive = 3,   // most conditional branches in a cycle or a trace
  locks: List<Lock> = [],   // never evict a trace that starts here
  limit: Positive? = none,  // stop after this many instructions
}

pub fn Config.locked_addresses(self) -> Set<Address> { Set.of(@locks.map(lock => lock.address)) }

pub Config is cli.Cli { locks as "--lock ADDRESS" }
pub Prediction is cli.Cli { predictor as "--predictor" }
pub PredictorKind is cli.Cli
