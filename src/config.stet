// The sizes of the hardware that's being measured.
import cli

pub type Positive = Int where it >= 1, "must be at least 1"

// The comments beside the fields are the command line's help.
pub data Config {
  width: Positive = 16,     // most instructions in a cycle or a trace
  branches: Positive = 3,   // most conditional branches in a cycle or a trace
  limit: Positive? = none,  // stop after this many instructions
}

pub Config is cli.Cli
