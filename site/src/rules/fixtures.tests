// Streets whose distances are easy to work out by hand.
import vectors { vec2 }
import ./plan { Lane, Plan, corner }
import ./street { Street }

// This runs 90 m east, turns right around (90, 10), and runs 90 m south. The inner limit of the
// whole road is 5 m from that pivot, and the outer limit 15 m.
pub fn elbow(lane: Lane = :full) -> Street {
  corners: List<plan.Corner> = [corner("Elbow", 100.0, 0.0, radius: 10.0, lane: lane)]
  Street(Plan { start: vec2(0.0, 0.0), corners, end: vec2(100.0, 100.0), half_width: 5.3 })
}

// The elbow, and then a left turn around (110, 90) and another 90 m east.
pub fn zigzag() -> Street {
  corners: List<plan.Corner> = [
    corner("Zig", 100.0, 0.0, radius: 10.0),
    corner("Zag", 100.0, 100.0, radius: 10.0),
  ]
  Street(Plan { start: vec2(0.0, 0.0), corners, end: vec2(200.0, 100.0), half_width: 5.3 })
}
