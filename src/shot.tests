import ./samples { wagon }

test "a frame on a jump belongs to the leg after it" {
  filmed = wagon([(0, 1), (0, 2), (2, 3), (2, 4), (2, 5), (3, 6), (3, 7)])
  expect filmed.frame_count() == 3
  expect filmed.leg_at(each(0, 1)) == Leg { start: 0, frames: 2, first_speed: 2, last_speed: 3 }
  expect filmed.leg_at(2) == Leg { start: 2, frames: 1, first_speed: 5, last_speed: 6 }
}
