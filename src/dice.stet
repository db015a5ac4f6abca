import random { Rng }

// Returns one of the choices, each equally likely.
pub fn pick<T: Copy>(edit rng: Rng, choices: [T]) -> T {
  require choices.size > 0

  choices[rng.below(choices.size)]
}

pub fn shuffled<T: Copy>(edit rng: Rng, items: [T]) -> List<T> {
  claim is_permutation(result, items)
  claim every item in result {
    any other in items { identical(other, item) }
  }

  claim every item in items {
    any other in result { identical(other, item) }
  }

  var result = copy items
  rng.shuffle(edit result)
  result
}
