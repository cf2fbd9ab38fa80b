// Asks a question of every frame in a leg by halving the leg, so that a long one costs little more
// than a short one. The speed only goes one way in a leg, so two frames that are enough alike
// settle all of those between them.
import ./fraction { Natural }
import ./ideal { counts }

// One frame's answer. `clue` is whatever its question needs to tell if two frames are alike.
pub data Probe<Clue> { step: Natural, is_yes: Bool, clue: Clue }

// A yes-or-no question about each frame of one wheel's leg. `step` counts frames from its start.
pub trait Question {
  type Clue

  spec is_yes(self, step: Int) -> Bool
  spec is_true(self, probe: Probe<Self.Clue>) -> Bool

  probe(self, step: Natural) -> Probe<Self.Clue>
    claim result.step == step and result.is_yes == @is_yes(step) and @is_true(result)

  are_alike(self, first: Probe<Self.Clue>, last: Probe<Self.Clue>) -> Bool
    proved require first.step < last.step, @is_true(first), @is_true(last)
    claim if result {
      every step in first.step..last.step { @is_yes(step) == @is_yes(first.step) }
    }
}

spec fn yeses(question: any Question, from: Int, to: Int) -> Int {
  range_list(from, to).count(step => question.is_yes(step))
}

spec fn holds<Q: Question>(question: Q, probe: Probe<Q.Clue>) -> Bool {
  question.is_true(probe) and probe.is_yes == question.is_yes(probe.step)
}

fn Probe.count(self) -> Int {
  if @is_yes { 1 } else { 0 }
}

// Counts the frames whose answer is yes. It may stop once it has found `enough`.
pub fn count(question: any Question, frames: Natural, enough: Int) -> Int {
  claim counts(result, yeses(question, 0, frames), enough)

  if frames == 0 or enough <= 0 { return 0 }

  last = question.probe(frames - 1)
  if frames == 1 or last.count() >= enough { return last.count() }

  first = question.probe(0)
  ends = first.count() + last.count()
  ends + count_between(question, first, last, enough - ends)
}

// Counts the frames after `first` and before `last`.
fn count_between<Q: Question>(
  question: Q,
  first: Probe<Q.Clue>,
  last: Probe<Q.Clue>,
  enough: Int,
) -> Int {
  proved require first.step < last.step, holds(question, first), holds(question, last)

  claim counts(result, yeses(question, first.step + 1, last.step), enough)

  frames = last.step - first.step - 1
  if frames == 0 or enough <= 0 { return 0 }
  if question.are_alike(first, last) { return frames * first.count() }

  middle = question.probe((first.step + last.step) / 2)
  found = middle.count() + count_between(question, first, middle, enough - middle.count())
  found + count_between(question, middle, last, enough - found)
}

// `found` has each frame's own answer, as far as it goes.
spec fn are_answers(found: [Bool], question: any Question) -> Bool {
  every step, is_yes in found { is_yes == question.is_yes(step) }
}

// Returns each frame's answer.
pub fn answers(question: any Question, frames: Natural) -> List<Bool> {
  claim result.size == frames and are_answers(result, question)

  if frames == 0 { return [] }

  var found = List<Bool>()
  found.reserve(frames)
  last = question.probe(frames - 1)
  if frames > 1 { answer_before(edit found, question, question.probe(0), last) }
  found.push(last.is_yes)
  found
}

// Adds the frames from `first` up to but not including `last`.
fn answer_before<Q: Question>(
  edit found: List<Bool>,
  question: Q,
  first: Probe<Q.Clue>,
  last: Probe<Q.Clue>,
) {
  proved require first.step < last.step, holds(question, first), holds(question, last)
  proved require found.size == first.step, are_answers(found, question)

  claim found.size == last.step and are_answers(found, question)

  frames = last.step - first.step
  if frames == 1 or question.are_alike(first, last) {
    found.grow_by(frames, first.is_yes)
    return
  }

  middle = question.probe(first.step + frames / 2)
  answer_before(edit found, question, first, middle)
  answer_before(edit found, question, middle, last)
}
