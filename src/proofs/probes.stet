// What a probe says about its frame, and two that agree about the frames between them.
part of risks

spec fn CouldMislead.course(self) -> Course { @wheel.course(@leg, @factors) }

spec fn Contact.is_true(self, course: Course, step: Int) -> Bool {
  course.has(step)
    and @swept.segment() == course.swept(step)
    and (@hazard is not none) == course.could_mislead(step)
    and if @hazard is some(hazard) { course.swept(step).touches(hazard.cell()) }
}

spec fn agree(first: Contact, last: Contact) -> Bool {
  if first.hazard is some(hazard) { return last.swept.segment().touches(hazard.cell()) }
  sweeps.both_miss_all(first.swept.segment(), last.swept.segment())
}

proof fn alike_between(course: Course, first: Probe<Contact>, last: Probe<Contact>) {
  require first.clue.is_true(course, first.step),
    last.clue.is_true(course, last.step),
    agree(first.clue, last.clue)

  claim every step in first.step..last.step {
    course.could_mislead(step) == (first.clue.hazard is not none)
  } by {
    if step > first.step {
      if first.clue.hazard is some(hazard) {
        sweeps.touches_between(course, first.step, step, last.step, hazard.cell())
      } else {
        sweeps.safe_between(course, first.step, step, last.step)
      }
    }
  }
}

proof fn steps_are_frames(
  shot: Shot,
  wheel: Wheel,
  course: Course,
  leg: Leg,
  from: Int,
  end: Int,
  zone: Zone,
) {
  require leg.start <= from < end <= leg.start + leg.frames
  require any at in 1..shot.cues.size { leg.joins(shot.cues[at - 1], shot.cues[at]) }
  require course.rate == ideal.per_tick(shot, wheel),
    course.shutter == shot.shutter,
    course.ramp == ramp_of(leg)
  require shot.drift is some(drift) and course.range == ideal.within(drift)

  claim some_could_look(shot, wheel, from, end, zone.look)
    == course.some_could_look(from - leg.start, end - 1 - leg.start, zone)

  prove every frame in from..end {
    ideal.could_look_in(shot, wheel, frame, zone.look) == course.could_look(frame - leg.start, zone)
  }
}
