// Finds the cheapest speeds for one shutter, as a shortest path through the cues' choices.
part proofs/routes

import ./choices { ShutterChoice, SpeedChoice }
import ./cost { Cost, Scoring, Total }
import ./fraction { Natural }
import ./ideal { Ramp, ramp_of }
import ./motion { Motion }
import ./proofs/views { View, views_of }
import ./shot { Leg, Shot }
import ./tally

// `picks` has the position of each cue's speed among its choices. If it's none, all that's known is
// that no plan with this shutter costs less.
pub data Plan { cost: Cost, picks: List<Size>? }

// Which routes a pass of the search follows. It cuts off the rest.
pub type Reach =
  | near(Natural)  // those that score 0, and take less than this much more effort than the cheapest
  | cures          // those that score 0
  | everything

// Returns the cost at which a route to `end` is cut off.
fn Reach.ceiling(self, cheapest: Cost, end: SpeedChoice) -> Cost {
  match self {
    :near(margin) => Cost { ..cheapest, effort: cheapest.effort + max(margin, end.effort) }
    :cures => Cost { misleading: 0, score: 1, effort: 0 }
    :everything => Cost { misleading: Int.max_value(), score: 0, effort: 0 }
  }
}

// The best way to reach one choice of speed at a cue.
data Route { cost: Cost, origin: Origin }

type Origin =
  | first_cue    // It starts here.
  | after(Size)  // It comes through this choice at the cue before.
  | cut_off      // It wasn't followed, and all that's known is that no way costs less.

// A leg's frames depend only on the cues at its two ends. So the best plan is a shortest path
// through the cues' choices, which this finds a leg at a time.
pub fn best_plan(
  original: Shot,
  scoring: Scoring,
  shutter: ShutterChoice,
  speeds: [List<SpeedChoice>],
  reach: Reach,
) -> Plan {
  proved require are_choices(speeds, original)

  spec search = Search { original, scoring, shutter, speeds }
  claim search.is_best(result)

  motions = tally.motions_of(Shot { ..original, shutter: shutter.shutter })
  var routes: List<List<Route>> = [
    speeds[0].map(choice => Route {
      cost: Cost { misleading: 0, score: 0, effort: shutter.effort + choice.effort },
      origin: :first_cue,
    }),
  ]

  prove views_of(motions) == search.views()
  for at, leg in original.legs() {
    invariant routes.size == at + 1, search.is_table(routes)

    routes.push(extend_routes(routes[at], motions, scoring, leg, speeds[at], speeds[at + 1], reach))
  }

  ends = routes[routes.size - 1]
  last = ends.find_min_by(route => route.cost) else panic("the original speed is a choice")
  prove every other: List<Size> {
    if search.allows(other) {
      ends[last].cost.total().is_at_most(search.cost(other, routes.size - 1))
    }
  } by {
    no_picks_are_cheaper(search, routes, other, routes.size - 1)
  }

  cost = ends[last].cost
  var picks: List<Size> = List.filled(routes.size, last)
  for at in reverse 1..routes.size {
    invariant picks.size == routes.size,
      picks[routes.size - 1] == last,
      is_traced(routes, picks, at - 1)

    picks[at - 1] = match routes[at][picks[at]].origin {
      :after(previous) => previous
      :cut_off => return Plan { cost, picks: none }
      :first_cue => panic("only the first cue's routes start there")
    }
  }

  proof traced_picks_are_allowed(search, routes, picks)
  proof traced_picks_cost_the_same(search, routes, picks, routes.size - 1)
  Plan { cost, picks }
}

// Takes the routes to a leg's first cue, and returns those to its last.
fn extend_routes(
  routes: [Route],
  motions: [Motion],
  scoring: Scoring,
  leg: Leg,
  starts: [SpeedChoice],
  ends: [SpeedChoice],
  reach: Reach,
) -> List<Route> {
  proved require routes.size == starts.size,
    leg.first_speed != leg.last_speed or starts.size == ends.size

  spec stage = Stage { views: views_of(motions), scoring, ramp: ramp_of(leg), starts, ends }
  claim result.size == ends.size and stage.extends(routes, result)

  // A steady speed stays steady. Both its cues have the same list of choices.
  is_steady = leg.first_speed == leg.last_speed
  cheapest = routes.min_by(route => route.cost)?.cost else panic("the original speed is a choice")
  var extended = List<Route>()
  for at, end in ends {
    // Each choice so far has the cheapest route that reaches it.
    invariant extended.size == at, stage.extends(routes, extended)

    var best = Route { cost: reach.ceiling(cheapest, end), origin: :cut_off }
    least = Cost { ..cheapest, effort: cheapest.effort + end.effort }
    (from, to) = if is_steady { (at, at + 1) } else { (0, starts.size) }
    for previous in from..to {
      invariant stage.is_priced(routes, best, at) and stage.is_best(routes, best, at, previous)

      if best.cost <= least { break }  // No route can beat it.

      tried = Leg { ..leg, first_speed: starts[previous].speed, last_speed: end.speed }
      if is_reversed(tried, leg) { continue }

      var before = routes[previous].cost
      before.effort += end.effort
      if before.with_leg(motions, scoring, tried, best.cost) is some(cost) {
        best = Route { cost, origin: :after(previous) }
      }
    }

    extended.push(best)
  }

  extended
}

// Whether one leg speeds up and the other slows down.
fn is_reversed(tried: Leg, leg: Leg) -> Bool {
  (tried.last_speed - tried.first_speed).sign() * (leg.last_speed - leg.first_speed).sign() < 0
}
