// What the search tries to lower.
import ./ideal { Ramp, ramp_of }
import ./motion { Motion }
import ./proofs/views { View, misleading_in, risky_in, views_of }
import ./shot { Leg, Percent }
import ./tally { Tally }

// Lower is better, and the fields are compared in order.
pub data Cost {
  misleading: Int,  // the misleading frames if they come first, and otherwise 0
  score: Int,
  effort: Int,
}

Cost is Ordered

// What a leg's cost depends on, besides its wheels and speeds. With `misleading_first`, the fewest
// misleading frames win whatever their score.
pub data Scoring { drift: Percent?, misleading_first: Bool }

// Returns the cost with this leg's frames added, or none if that's no lower than `to_beat`. Most
// legs are out of the running after a frame or two, so the rest of their frames aren't counted.
pub fn Cost.with_leg(self, motions: [Motion], scoring: Scoring, leg: Leg, to_beat: Cost) -> Cost? {
  spec total = scoring.add(@total(), views_of(motions), ramp_of(leg))
  claim (result is none) == to_beat.total().is_at_most(total)
  claim if result is some(cost) { cost.total() == total }

  if to_beat <= self { return none }  // The leg can only add to it.

  // A leg that scores `enough` can't win. With misleading frames to spare, no score is that high.
  enough = if @misleading < to_beat.misleading {
    tally.unreachable_score(motions, leg)
  } else {
    to_beat.score - @score + if @effort < to_beat.effort { 1 } else { 0 }
  }

  // Frames at risk are much slower to count, so they're only counted if the leg might still win.
  planned = tally.as_planned(motions, leg, enough)
  var cost = @plus(planned, scoring)
  if cost < to_beat and scoring.drift is some(drift) {
    cost = @plus(planned.with_drift(motions, leg, drift, enough), scoring)
  }

  if cost < to_beat { cost } else { none }
}

fn Cost.plus(self, found: Tally, scoring: Scoring) -> Cost {
  misleading = if scoring.misleading_first { found.misleading } else { 0 }
  Cost { ..self, misleading: @misleading + misleading, score: @score + found.score() }
}

// A Cost whose numbers have no limit. Only claims use this and what follows.
pub spec data Total { misleading: Int, score: Int, effort: Int }

pub spec fn Cost.total(self) -> Total {
  Total { misleading: @misleading, score: @score, effort: @effort }
}

pub spec fn Total.plus(self, misleading: Int, score: Int, effort: Int) -> Total {
  Total { misleading: @misleading + misleading, score: @score + score, effort: @effort + effort }
}

pub spec fn Total.is_at_most(self, other: Total) -> Bool {
  if @misleading != other.misleading { return @misleading < other.misleading }
  @score < other.score or @score == other.score and @effort <= other.effort
}

pub spec fn Scoring.counted(self, misleading: Int) -> Int {
  if @misleading_first { misleading } else { 0 }
}

pub spec fn Scoring.add(self, before: Total, views: [View], ramp: Ramp) -> Total {
  misleading = misleading_in(views, ramp)
  before.plus(@counted(misleading), 2 * misleading + risky_in(views, ramp, @drift), 0)
}
