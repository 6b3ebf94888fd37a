// The calls that the drawn loggers make, and how often each of them does.

import random

// The first column is a Ledger's, and the others are a History's two mixes. A test may also make
// any call when it chooses to, as the model of `put_back` does.
pub table Call       | ledger_odds: Int | usual_odds: Int | put_back_odds: Int {
  remove_first       | 1                | 3               | 2
  retain             | 1                | 1               | 1
  patrol             | 1                | 0               | 0
  retain_quarantined | 0                | 1               | 1
  put_back           | 0                | 1               | 0
  append             | 5                | 6               | 11
}

pub fn draw<T: Plain>(choices: [T], odds: fn(T) -> Int, edit rng: random.Rng) -> T {
  lots = choices.flat_map(choice => List.filled(odds(choice), choice))
  lots[rng.below(lots.size)]
}
