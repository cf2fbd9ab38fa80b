// Searches in passes. Trying every pair of speeds is slow, so this starts with small cures, and
// only looks further for a shutter that might still win. The passes before the last can change how
// long that takes, but never which plan is the cheapest.
import parallel
import ./choices { ShutterChoice, SpeedChoice }
import ./cost { Scoring }
import ./fraction { Fraction }
import ./routes { Plan, Reach, Search, are_choices, best_plan }
import ./shot { Percent, Shot }

// How much more change than the cheapest a route may take in the early passes, in percent of one
// cue's speed. These only affect the time. The first is above the default speed limit, so that
// limit pays for no such pass. Each is twice the last, so a cure that just misses one margin isn't
// left to a far wider search. The next would be past any limit, since a limit is below 100%.
const margins = [16, 32, 64]

// Each pass follows more routes than the last. A margin that's past the speed limit would save
// little time, so it gets no pass.
pub fn reaches_within(limit: Percent) -> List<Reach> {
  useful = margins.filter(percent => not limit.is_at_most(Fraction(percent)))
  useful.map(percent => Reach.near(percent * choices.whole_speed_effort / 100))
    + [:cures, :everything]
}

// Returns a plan for each shutter, after a pass for each reach.
pub fn plans_for(
  original: Shot,
  scoring: Scoring,
  shutters: [ShutterChoice],
  speeds: [List<SpeedChoice>],
  reaches: [Reach],
) -> List<Plan> {
  proved require are_choices(speeds, original)

  claim result.size == shutters.size and every at in 0..shutters.size {
    Search { original, scoring, shutter: shutters[at], speeds }.is_best(result[at])
  }

  var plans =
    parallel.map(shutters, shutter => best_plan(original, scoring, shutter, speeds, reaches[0]))
  for reach in reaches[1..] {
    plans = parallel.filled_by(shutters.size, at => {
      is_beaten = plans.any(plan => plan.picks is not none and plan.cost < plans[at].cost)
      if is_beaten or plans[at].picks is not none { return plans[at] }
      best_plan(original, scoring, shutters[at], speeds, reach)
    })
  }

  plans
}
