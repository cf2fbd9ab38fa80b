// Why the shortest path through the cues' choices is the best plan.
part of routes

// From `start` to `end`, the speed levels off, or goes the same way as from `first` to `last`.
spec fn goes_along(start: SpeedChoice, end: SpeedChoice, first: Int, last: Int) -> Bool {
  (first >= last or start.speed <= end.speed) and (first <= last or start.speed >= end.speed)
}

// One leg of the search: its wheels, its original speeds, and the choices at its two ends.
spec data Stage {
  views: List<View>,
  scoring: Scoring,
  ramp: Ramp,
  starts: List<SpeedChoice>,
  ends: List<SpeedChoice>,
}

spec fn Stage.allows(self, previous: Int, at: Int) -> Bool {
  0 <= previous < @starts.size
    and 0 <= at < @ends.size
    and (@ramp.first_speed != @ramp.last_speed or previous == at)
    and goes_along(@starts[previous], @ends[at], @ramp.first_speed, @ramp.last_speed)
}

spec fn Stage.cost(self, before: Total, previous: Int, at: Int) -> Total {
  require @allows(previous, at)

  ramp = Ramp { ..@ramp, first_speed: @starts[previous].speed, last_speed: @ends[at].speed }
  @scoring.add(before.plus(0, 0, @ends[at].effort), @views, ramp)
}

// The route to choice `at` costs what it says, unless it was cut off.
spec fn Stage.is_priced(self, routes: [Route], route: Route, at: Int) -> Bool {
  :after(previous) = route.origin else return route.origin is :cut_off
  routes.size == @starts.size
    and @allows(previous, at)
    and route.cost.total() == @cost(routes[previous].cost.total(), previous, at)
}

// No route through the choices before `limit` is cheaper.
spec fn Stage.is_best(self, routes: [Route], route: Route, at: Int, limit: Int) -> Bool {
  routes.size == @starts.size and every previous in 0..limit {
    if @allows(previous, at) {
      route.cost.total().is_at_most(@cost(routes[previous].cost.total(), previous, at))
    }
  }
}

spec fn Stage.extends(self, routes: [Route], extended: [Route]) -> Bool {
  every at, route in extended {
    @is_priced(routes, route, at) and @is_best(routes, route, at, @starts.size)
  }
}

// Each cue has a list of choices, and the two cues of a steady speed have the same list.
pub spec fn are_choices(speeds: [List<SpeedChoice>], original: Shot) -> Bool {
  speeds.size == original.cues.size and every at in 1..speeds.size {
    if original.cues[at - 1].speed == original.cues[at].speed { speeds[at - 1] == speeds[at] }
  }
}

// The whole search, for one shutter.
pub spec data Search {
  original: Shot,
  scoring: Scoring,
  shutter: ShutterChoice,
  speeds: List<List<SpeedChoice>>,
} where speeds.size == original.cues.size

spec fn Search.views(self) -> [View] {
  @original.wheels.map(wheel => View {
    rate: ideal.per_tick(@original, wheel),
    shutter: @shutter.shutter,
  })
}

spec fn Search.stage(self, at: Int) -> Stage {
  require 0 <= at < @speeds.size - 1

  Stage {
    views: @views(),
    scoring: @scoring,
    ramp: ideal.ramp_after(@original.cues, at),
    starts: @speeds[at],
    ends: @speeds[at + 1],
  }
}

pub spec fn Search.allows(self, picks: [Int]) -> Bool {
  picks.size == @speeds.size
    and (every at in 0..picks.size { 0 <= picks[at] < @speeds[at].size })
    and every at in 0..picks.size - 1 {
      (first, last) = (@original.cues[at].speed, @original.cues[at + 1].speed)
      (first != last or picks[at] == picks[at + 1])
        and goes_along(@speeds[at][picks[at]], @speeds[at + 1][picks[at + 1]], first, last)
    }
}

// The cost of these picks, as far as cue `at`.
pub spec fn Search.cost(self, picks: [Int], at: Int) -> Total {
  require @allows(picks), 0 <= at < picks.size

  if at == 0 {
    return Total { misleading: 0, score: 0, effort: @shutter.effort + @speeds[0][picks[0]].effort }
  }

  @stage(at - 1).cost(@cost(picks, at - 1), picks[at - 1], picks[at])
}

// `routes` has the best route to each choice at each cue, as far as it goes.
spec fn Search.is_table(self, routes: [List<Route>]) -> Bool {
  0 < routes.size <= @speeds.size
    and (every at in 0..routes.size { routes[at].size == @speeds[at].size })
    and (every pick, route in routes[0] {
      route.cost.total()
        == Total { misleading: 0, score: 0, effort: @shutter.effort + @speeds[0][pick].effort }
    })
    and every at in 1..routes.size { @stage(at - 1).extends(routes[at - 1], routes[at]) }
}

// No picks are cheaper than the plan, and its own, if it has them, cost what it says.
pub spec fn Search.is_best(self, plan: Plan) -> Bool {
  (if plan.picks is some(own) {
    @allows(own) and plan.cost.total() == @cost(own, @speeds.size - 1)
  })
    and every picks: List<Size> {
      if @allows(picks) { plan.cost.total().is_at_most(@cost(picks, @speeds.size - 1)) }
    }
}

proof fn no_picks_are_cheaper(search: Search, routes: [List<Route>], picks: [Int], at: Int) {
  require search.is_table(routes), search.allows(picks), 0 <= at < routes.size

  claim routes[at][picks[at]].cost.total().is_at_most(search.cost(picks, at))

  if at > 0 {
    no_picks_are_cheaper(search, routes, picks, at - 1)
    prove search.stage(at - 1)
      .is_best(routes[at - 1], routes[at][picks[at]], picks[at], routes[at - 1].size)
  }
}

// From cue `from` on, each pick is the one that the next pick's route came through.
spec fn is_traced(routes: [List<Route>], picks: [Int], from: Int) -> Bool {
  require 0 <= from, picks.size == routes.size

  (every at in from..picks.size { 0 <= picks[at] < routes[at].size })
    and every at in from + 1..picks.size {
      routes[at][picks[at]].origin is :after(previous) and previous == picks[at - 1]
    }
}

proof fn traced_picks_are_allowed(search: Search, routes: [List<Route>], picks: [Int]) {
  require search.is_table(routes),
    picks.size == routes.size,
    routes.size == search.speeds.size,
    is_traced(routes, picks, 0)

  claim search.allows(picks)
}

proof fn traced_picks_cost_the_same(search: Search, routes: [List<Route>], picks: [Int], at: Int) {
  require search.is_table(routes),
    search.allows(picks),
    picks.size == routes.size,
    is_traced(routes, picks, 0),
    0 <= at < routes.size

  claim routes[at][picks[at]].cost.total() == search.cost(picks, at)

  if at > 0 { traced_picks_cost_the_same(search, routes, picks, at - 1) }
}
