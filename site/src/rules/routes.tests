// Ways to ride Harbor Kilometer. Most of them follow the shortest line but for one bend.
import ./courses { Course }
import ./plan { Point }
import ./street { Street }
import ./taut_line { TautLine }

pub type Route =
  | shortest
  | wide_at_rope_walk
  | wide_at_chapel
  | cutting_customs_house
  | middle_and_over_net_loft

// She leaves the line this many slices before that bend, and is back on it as many after.
const approach = 4

pub fn Route.points(self) -> List<Point> {
  road = Street(Course.harbor.plan())
  line = TautLine(road, road.end()).points()

  // These offsets give just the counts that are in comparison.tests.
  (index, offset) = match self {
    :shortest => return line
    :middle_and_over_net_loft => {
      (middle, apex) = (road.slices.map(slice => slice.center), road.bends[6].apex())
      return middle[..apex] + [road.slices[apex].point(-7.5)] + middle[apex..]
    }
    :wide_at_rope_walk => (1, -0.06)
    :wide_at_chapel => (4, 0.04)
    :cutting_customs_house => (0, -7.61)
  }

  bend = road.bends[index]
  line[..bend.first - approach]
    + road.slices[bend.first..bend.last + 1].map(slice => slice.point(offset))
    + line[bend.last + 1 + approach..]
}
