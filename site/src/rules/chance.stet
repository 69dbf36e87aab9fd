// A find's random numbers.
//
// Links and saves hold only a find's number, so what it gives must never change. That fixes the
// numbers below, and each quarry's seed. It also fixes how many random numbers each user of a
// stream draws, and in what order, since one more or less shifts all that follow.
// checks/fingerprint.tests fails if a fossil changes.
import random { Rng }

// Each use has its own stream, so that they don't disturb each other. A new use needs a new one.
pub table Stream | number: Int {
  fossil         | 0
  arrival        | 1
  rock_surface   | 2
  genus          | 3
}

pub fn within(edit rng: Rng, low: F64, high: F64) -> F64 { low + (high - low) * rng.float() }
