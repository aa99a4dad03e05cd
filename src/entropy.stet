// Where the server's random choices begin. The rest of the code is given an Rng, so that a test or
// a proof can repeat them.
import random { Rng }

pub fn fresh_rng() -> Rng { random.new(Random.bytes(8).load_le64(0)) }
