// Groups a wheel's misleading frames into stretches.
import ./look { Look }

// The frames `first..end`, which all have the same look.
pub data Stretch { first: Size, end: Size, look: Look }

pub fn misleading_stretches(looks: [Look]) -> List<Stretch> {
  // No misleading frame is left out.
  claim every frame in 0..looks.size {
    if looks[frame].is_misleading { covers(result, frame) }
  }

  // Every listed frame has the misleading look that it's listed with.
  claim every stretch in result { is_true_of(stretch, looks) }

  var found = List<Stretch>(), first = 0
  while first < looks.size {
    end = end_of_run(looks, first)
    if looks[first].is_misleading { found.push(Stretch { first, end, look: looks[first] }) }
    first = end
  }

  found
}

fn end_of_run(looks: [Look], first: Size) -> Size {
  require first < looks.size

  claim first < result <= looks.size
  claim every frame in first..result { looks[frame] == looks[first] }

  var end = first + 1
  while end < looks.size and looks[end] == looks[first] { end += 1 }
  end
}

spec fn covers(stretches: [Stretch], frame: Int) -> Bool {
  any stretch in stretches { stretch.first <= frame < stretch.end }
}

spec fn is_true_of(stretch: Stretch, looks: [Look]) -> Bool {
  stretch.first < stretch.end <= looks.size
    and stretch.look.is_misleading
    and every frame in stretch.first..stretch.end { looks[frame] == stretch.look }
}

test "a stretch is as long as its look lasts" {
  expect misleading_stretches([:backward, :backward, :frozen, :forward, :blurred, :frozen]) == [
    Stretch { first: 0, end: 2, look: :backward },
    Stretch { first: 2, end: 3, look: :frozen },
    Stretch { first: 5, end: 6, look: :frozen },
  ]
  expect misleading_stretches([:stopped, :forward, :blurred]).is_empty()
}
