// Counts the moves of either search, for the claims about budgets. None of this is compiled.

import ./frontier { Frontier }
import ./sorter { Sorter }
import ./walk { Walk }

// How many moves this call has made so far.
pub spec fn moves_made() -> Int {
  Walk.advance.calls.size + Frontier.advance.calls.size + Sorter.take_cheapest.calls.size
}
