// The specks that the mist comes in. Of a surface, this module knows only the size.
import random

pub fn generator(seed: Int) -> random.Rng { random.stream(seed, 0) }

// Returns where a speck is bound, and its luck. The lower that is, the more readily it's caught.
pub fn next(edit rng: random.Rng, width: Size, height: Size) -> (Int, Int, Int) {
  (rng.below(width), rng.below(height), rng.below(100 * 100))
}

// The generator once it has given this many specks.
pub spec fn generator_after(seed: Int, width: Size, height: Size, count: Int) -> random.Rng? {
  if count <= 0 { return before_any(seed) }
  after_another(try generator_after(seed, width, height, count - 1), width, height)
}

// Only claims call these two. To a proof, they give none if the call doesn't return.
fn before_any(seed: Int) -> random.Rng? { generator(seed) }

fn after_another(take rng: random.Rng, width: Size, height: Size) -> random.Rng? {
  _ = next(edit rng, width, height)
  rng
}
