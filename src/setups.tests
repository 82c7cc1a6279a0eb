// What the tests that compare a run with the slow models give it: a program, hardware and a rule.
import ./config { Config, Lock, Prediction }
import ./fetch_model { Model }
import ./machine { Image }
import ./reference { Execution }
import ./rules { Rule }

// A random program may never halt, so it's stopped after this many instructions.
pub const limit = 300

type Small = Int where 1 <= it <= 4
type Width = Int where 1 <= it <= 20

// Sizes for a test to generate. The caches are small, so that traces compete for room.
pub data Hardware { set_bits: Small, ways: Small, width: Width, branches: Small }

pub fn Hardware.config(self) -> Config {
  Config { sets: 1 << (@set_bits - 1), ways: @ways, width: @width, branches: @branches, limit }
}

pub data Setup { image: Image, config: Config, rule: Rule?, prediction: Prediction = Prediction {} }

// What the plain interpreter does with it.
pub fn Setup.execution(self) -> Execution {
  reference.execute(@image, @config.limit else panic("the models need a limit"))
}

// What the slow model of the fetch unit does with it.
pub fn Setup.model(self) -> Model {
  fetch_model.simulate_fetch(@execution(), @config, @rule, @prediction)
}

pub fn Setup.with_random_locks(self, seed: u64) -> Setup {
  locks = reference.random_starts(@execution(), seed).map(start => Lock { address: u16(start) })
  Setup { ..self, config: Config { ..@config, locks } }
}
