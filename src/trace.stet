// What the fill unit builds, and the cache stores.
import ./isa { Address, Step }

// Decoded instructions, in the order in which they once ran. A branch's outcome is recorded as the
// address of the step after it, which also works for a return or a computed jump.
pub type Trace = List<Step> where it.size > 0

// The serial number is how many traces were built before this one.
pub data Stored { serial: Int, trace: Trace }

pub spec fn contains(steps: [Step], address: Address) -> Bool {
  any step in steps { step.address == address }
}
