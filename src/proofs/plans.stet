// Why the cheapest plan is the shot with the lowest score.
part of search

// `filmed` is the shot that these picks stand for.
spec fn describes(search: Search, picks: [Int], filmed: Shot) -> Bool {
  search.allows(picks)
    and is_retake(filmed, search.original)
    and search.scoring.drift == search.original.drift
    and filmed.shutter == search.shutter.shutter
    and every at in 0..picks.size { filmed.cues[at].speed == search.speeds[at][picks[at]].speed }
}

proof fn cost_counts_legs(search: Search, picks: [Int], filmed: Shot, legs: Int) {
  require describes(search, picks, filmed), 0 <= legs < picks.size

  spec misleading = filmed.wheels.sum(wheel => ideal.misleading_in_legs(filmed, wheel, legs))
  spec risky = filmed.wheels.sum(wheel => ideal.risky_in_legs(filmed, wheel, legs))
  claim search.cost(picks, legs).misleading == search.scoring.counted(misleading)
  claim search.cost(picks, legs).score == 2 * misleading + risky

  if legs > 0 {
    cost_counts_legs(search, picks, filmed, legs - 1)
    views.leg_adds_its_frames(filmed, legs)
    views.leg_adds_its_risks(filmed, legs)
  }
}

proof fn cost_counts_frames(search: Search, picks: [Int], filmed: Shot) {
  require describes(search, picks, filmed)

  spec cost = search.cost(picks, picks.size - 1)
  claim cost.misleading == search.scoring.counted(ideal.misleading_frames(filmed))
  claim cost.score == ideal.score(filmed)

  cost_counts_legs(search, picks, filmed, picks.size - 1)
}

// A plan is free just if each of its choices is.
proof fn effort_adds_up(search: Search, picks: [Int], last: Int) {
  require search.allows(picks), 0 <= last < picks.size

  claim search.cost(picks, last).effort >= 0
  claim (search.cost(picks, last).effort == 0)
    == (search.shutter.effort == 0
      and every at in 0..last + 1 { search.speeds[at][picks[at]].effort == 0 })

  if last > 0 { effort_adds_up(search, picks, last - 1) }
}

// Each cue's choices start with its own speed, which is the only one that's free.
spec fn starts_free(search: Search) -> Bool {
  every at in 0..search.speeds.size {
    search.speeds[at].size > 0
      and search.speeds[at][0].speed == search.original.cues[at].speed
      and every pick, choice in search.speeds[at] { (choice.effort == 0) == (pick == 0) }
  }
}

// What a shot costs, apart from the size of its change.
spec fn total_of(filmed: Shot, misleading_first: Bool) -> Total {
  misleading = if misleading_first { ideal.misleading_frames(filmed) } else { 0 }
  Total { misleading, score: ideal.score(filmed), effort: 0 }
}

spec fn is_better(filmed: Shot, other: Shot, misleading_first: Bool) -> Bool {
  not total_of(other, misleading_first).is_at_most(total_of(filmed, misleading_first))
}

proof fn original_is_free(search: Search, plan: Plan) {
  require search.is_best(plan),
    search.scoring.drift == search.original.drift,
    starts_free(search),
    search.shutter.effort == 0,
    search.shutter.shutter == search.original.shutter

  claim plan.cost.total().is_at_most(total_of(search.original, search.scoring.misleading_first))

  picks = search.original.cues.map(_ => 0)
  cost_counts_frames(search, picks, search.original)
  effort_adds_up(search, picks, picks.size - 1)
}

proof fn is_no_dearer(search: Search, plan: Plan, picks: List<Size>) {
  require search.is_best(plan), search.allows(picks)

  claim plan.cost.total().is_at_most(search.cost(picks, picks.size - 1))
}

spec fn pick_of(speeds: [SpeedChoice], speed: Int) -> Int {
  claim if choices.offers(speeds, speed) {
    0 <= result < speeds.size and speeds[result].speed == speed
  }

  speeds.find_where(choice => choice.speed == speed) else 0
}

proof fn beats_any_shot(search: Search, plan: Plan, other: Shot) {
  require search.is_best(plan),
    search.scoring.drift == search.original.drift,
    is_retake(other, search.original),
    keeps_steady(other, search.original),
    keeps_direction(other, search.original),
    other.shutter == search.shutter.shutter
  require every at in 0..other.cues.size { choices.offers(search.speeds[at], other.cues[at].speed) }
  require are_choices(search.speeds, search.original)
  require every list in search.speeds { list.size <= 1 << 56 }

  claim Total { ..plan.cost.total(), effort: 0 }.is_at_most(
    total_of(other, search.scoring.misleading_first)
  )

  picks = range_list(0, other.cues.size).map(at => pick_of(search.speeds[at], other.cues[at].speed))
  cost_counts_frames(search, picks, other)
  is_no_dearer(search, plan, picks)
}
