import ./fraction { Fraction }
import ./samples { wagon, wagon_wheel }

test "a stretch is as long as its look lasts" {
  expect misleading_stretches([:backward, :backward, :frozen, :forward, :blurred, :frozen]) == [
    Stretch { first: 0, end: 2, value: :backward },
    Stretch { first: 2, end: 3, value: :frozen },
    Stretch { first: 5, end: 6, value: :frozen },
  ]
  expect misleading_stretches([:stopped, :forward, :blurred]).is_empty()
}

// Counts frame by frame, as the report does.
fn misleading_frames(filmed: Shot) -> Int {
  motion.looks(filmed, wagon_wheel()).count(seen => seen.is_misleading)
}

type Speed = Int where 0 <= it <= 4000
type Frames = Int where 0 <= it <= 200
type Degrees = Int where 1 <= it <= 360

test "counting by halves agrees with counting each frame" (
  first: Speed,
  last: Speed,
  frames: Frames,
  degrees: Degrees,
) {
  filmed = wagon([(0, first), (frames, last)], Fraction(degrees, 360))
  expect count_misleading(Motion(filmed, wagon_wheel()), filmed.legs()[0], filmed.frame_count())
    == misleading_frames(filmed)
}

test "counting by halves is right on a ramp whose two ends look the same, but whose middle doesn't" {
  (first, last, degrees, ends) = each(
    (1520, 1950, 210, Look.backward),
    (1950, 1520, 210, Look.backward),
    (2100, 2800, 360, Look.blurred),
    (2800, 2100, 360, Look.blurred),
  )

  filmed = wagon([(0, first), (100, last)], Fraction(degrees, 360))
  looks = motion.looks(filmed, wagon_wheel())
  expect looks[0] == ends and looks[99] == ends
  expect 0 < misleading_frames(filmed) < 100
  expect count_misleading(Motion(filmed, wagon_wheel()), filmed.legs()[0], filmed.frame_count())
    == misleading_frames(filmed)
}
