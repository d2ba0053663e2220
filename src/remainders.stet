// Facts about counting round and round, for the proofs about rows and repeats.

pub proof fn whole_rounds_change_nothing(rounds: Int, count: Int, period: Int) {
  require period > 0, rounds >= 0, count >= 0, rounds % period == 0
  claim (rounds + count) % period == count % period
}

pub proof fn remainder_moves_on(count: Int, more: Int, period: Int) {
  require period > 0, count >= 0, more >= 0
  claim (count % period + more) % period == (count + more) % period
}

pub proof fn splits(rounds: Int, rest: Int, period: Int) {
  require rounds >= 0, 0 <= rest < period
  claim (rounds * period + rest) / period == rounds and (rounds * period + rest) % period == rest
}
