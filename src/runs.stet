// Groups frames that are next to each other and alike.

// The frames `first..end`, which all have this value.
pub data Run<T> { first: Size, end: Size, value: T }

// Takes a value for each frame, and returns the runs of those that are wanted.
pub fn find<T: Equal + Plain>(values: [T], is_wanted: pure fn(T) -> Bool) -> List<Run<T>> {
  // No wanted frame is left out.
  claim every frame in 0..values.size {
    if is_wanted(values[frame]) { covers(result, frame) }
  }

  // Every listed frame has the wanted value that it's listed with.
  claim every run in result { is_wanted(run.value) and is_true_of(run, values) }

  claim are_apart(result)
  claim listed_frames(result) == values.count(is_wanted)

  var found = List<Run<T>>(), first = 0
  while first < values.size {
    invariant listed_frames(found) == values[..first].count(is_wanted)

    end = end_of_run(values, first)
    if is_wanted(values[first]) { found.push(Run { first, end, value: values[first] }) }
    first = end
  }

  found
}

fn end_of_run<T: Equal>(values: [T], first: Size) -> Size {
  require first < values.size

  claim first < result <= values.size
  claim every frame in first..result { values[frame] == values[first] }
  claim result == values.size or values[result] != values[first]

  var end = first + 1
  while end < values.size and values[end] == values[first] { end += 1 }
  end
}

pub spec fn covers<T>(runs: [Run<T>], frame: Int) -> Bool {
  any run in runs { run.first <= frame < run.end }
}

// They're in order and share no frame, and two that touch have different values.
pub spec fn are_apart<T: Equal>(runs: [Run<T>]) -> Bool {
  every at in 1..runs.size {
    runs[at - 1].end < runs[at].first
      or runs[at - 1].end == runs[at].first and runs[at - 1].value != runs[at].value
  }
}

pub spec fn listed_frames<T>(runs: [Run<T>]) -> Int { runs.sum(run => run.end - run.first) }

spec fn is_true_of<T: Equal>(run: Run<T>, values: [T]) -> Bool {
  run.first < run.end <= values.size
    and every frame in run.first..run.end { values[frame] == run.value }
}
