// Where the next marker is about to go.
import ../rules/plan { Point }
import ./session
import ./viewport

const most_extra = 99_999
const reach_pixels = 30.0

type Extra = Int where -most_extra <= it <= most_extra

// The counts that she adds to the arithmetic. They carry on from one marker to the next, as the
// meters that she wasted do.
pub var typed_extra = "0"

live extra: Extra? = read_extra(@typed_extra)
pub live counts: Int? = chosen_counts()

// This is none unless the counts are somewhere on the kept sections.
pub live point: Point? = chosen_point()

fn read_extra(typed: Str) -> Extra? { Extra.of(try typed.trim().to_int()) }

fn chosen_counts() -> Int? {
  if session.day.stage != :marking { return none }
  (try session.day.counts_due()) + (try @extra)
}

fn chosen_point() -> Point? {
  chosen = try @counts
  if 0 <= chosen <= session.day.rides.kept_total() {
    session.day.rides.at_count(session.day.road, chosen).point
  } else {
    none
  }
}

pub fn type_extra(typed: Str) { @typed_extra = typed }

pub fn nudge(by: Int) { @typed_extra = "{(@extra else 0) + by}" }

// Moves the marker to the part of the trail that was clicked, if any was.
pub fn move_near(clicked: Point) {
  if session.day.stage != :marking { return }
  due = session.day.counts_due() else return
  nearest =
    session.day.rides.count_near(clicked, reach_pixels * viewport.meters_per_pixel) else return
  @typed_extra = "{nearest - due}"
}
