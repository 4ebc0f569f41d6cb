// Random numbers as F32s, which is what planning and drawing use.
import random { Rng }

pub fn between(edit rng: Rng, low: F32, high: F32) -> F32 { low + (high - low) * F32(rng.float()) }
