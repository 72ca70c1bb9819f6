// For the tests that draw their inputs.
import random

pub fn one_of<T: Copy>(edit rng: random.Rng, items: [T]) -> T { items[rng.below(items.size)] }
