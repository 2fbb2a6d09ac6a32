// The best results, which the browser keeps between visits.
import storage
import ../rules/bests { Bests }
import ../rules/courses { Course }

live saved = storage.slot("bests", Bests())

pub fn best_margin(course: Course) -> Int? { @saved.value.margin(course) }

pub fn enter(course: Course, margin: Int) { @saved.change(it => it.enter(course, margin)) }
