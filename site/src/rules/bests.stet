// The trainee's closest certified result on each course.
import json { Json }
import ./courses { Course }

// Each course's name leads to how many centimeters too long it was.
pub type Bests { margins: Map<Text, Int> = Map() }
  claim every _, margin in @margins { margin >= 0 }

pub Bests is Json

pub fn Bests.new() -> Bests { Bests {} }

pub fn Bests.margin(self, course: Course) -> Int? { @margins.get(course.name) }

// A short course is never a best, however near it came.
pub fn Bests.enter(edit self, course: Course, margin: Int) {
  spec before = old @margin(course)
  spec is_best = margin >= 0 and not (before is some(best) and best < margin)
  claim @margin(course) == if is_best { some(margin) } else { before }
  claim every other: Course {
    other == course or @margin(other) == (old self).margin(other)
  }

  if margin >= 0 {
    @margins[course.name] = min(margin, @margin(course) else margin)
  }
}

test "the closest certified result is kept" {
  var bests = Bests()
  for margin in [250, 90, -1, 400] { bests.enter(:harbor, margin) }
  bests.enter(:park, -1)
  expect bests.margin(:harbor) == 90 and bests.margin(:park) is none
}
