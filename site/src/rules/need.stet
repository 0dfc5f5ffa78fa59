// How much a promise needs one more entry. This is the measure by which entries are shared out.
import ./pace { Pace }

// Needs are compared a field at a time, in this order.
pub data Need {
  // The pressure on promises that are behind.
  urgent: Int = 0,
  // The number of targets that aren't met yet.
  unmet: Int = 0,
  // The pressure on all of those, which only breaks ties.
  pressure: Int = 0,
}

pub Need is Ordered

// Pressure is how fast the rest has to be done, in thousandths of the rate that was first planned.
// It rises as a deadline nears, and it doesn't favor a large target over a small one.
pub fn Need.of(pace: Pace) -> Need {
  // A target that has been met needs nothing, and only one that's behind is urgent.
  claim (result == Need {}) == (pace.count >= pace.target)
  claim if result.urgent > 0 { pace.count < pace.due() }

  if pace.count >= pace.target { return Need {} }
  pressure = pace.remaining() * pace.span.total * 1000 / (pace.target * max(1, pace.span.left()))
  Need { urgent: if pace.shortfall() > 0 { pressure } else { 0 }, unmet: 1, pressure }
}

pub fn Need.plus(self, other: Need) -> Need {
  Need {
    urgent: @urgent + other.urgent,
    unmet: @unmet + other.unmet,
    pressure: @pressure + other.pressure,
  }
}

pub fn Need.minus(self, other: Need) -> Need {
  @plus(Need { urgent: -other.urgent, unmet: -other.unmet, pressure: -other.pressure })
}

// The need that a transfer would meet in each rank of grants, less the need that it would leave.
// Ranks are compared in order, so no gain in one makes up for a loss in an earlier one.
pub data Benefit { by_rank: List<Need> }

pub Benefit is Ordered

pub fn Benefit.of_gain(rank_count: Size, rank: Size, gain: Need) -> Benefit {
  Benefit { by_rank: List.filled_by(rank_count, it => if it == rank { gain } else { Need {} }) }
}

pub fn Benefit.less(take self, rank: Size, loss: Need) -> Benefit {
  @by_rank[rank] = @by_rank[rank].minus(loss)
  self
}

pub fn Benefit.plus(self, other: Benefit) -> Benefit {
  Benefit { by_rank: List.filled_by(@by_rank.size, it => @by_rank[it].plus(other.by_rank[it])) }
}

// The first rank to gain or lose decides. Pressure is left out, since entries aren't shifted just
// to even out promises that are all on pace.
pub fn Benefit.is_worth_a_shift(self) -> Bool {
  need = @by_rank.first_where(it => (it.urgent, it.unmet) != (0, 0)) else return false
  (need.urgent, need.unmet) > (0, 0)
}
