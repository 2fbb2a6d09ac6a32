// Makes up the side streets, houses and trees around a street. They're only scenery.
import random { Rng }
import vectors { vec2 }
import ../rules/courses { Course }
import ../rules/plan { Point, mix }
import ../rules/street { Street }

pub const roof_colors = 4
pub const tree_colors = 3

// How far past the street the trees go.
const outskirts_meters = 170.0

// All that's within `radius` of a line between two points.
pub data Band { from: Point, to: Point, radius: F64 }
pub data House { center: Point, along: Point, half_width: F64, half_depth: F64, color: Int }
pub data Tree { center: Point, radius: F64, color: Int }

pub data Town {
  waters: List<Band>,
  boats: List<Point>,
  side_streets: List<Band> = [],
  houses: List<House> = [],
  trees: List<Tree> = [],
}

// With no course, this is the riverside where the calibration straight is.
pub fn Town.new(road: Street, course: Course?) -> Town {
  var rng = random.new(road.slices.size)
  var town = Town { waters: waters_of(course), boats: boats_of(course) }
  (start, end) = (road.slices[0], road.slice_at(road.end()))
  town.add_side_street(road, start.center, -start.forward())
  town.add_side_street(road, end.center, end.forward())
  if course is some(:harbor | :old_town) { town.build_up(road, edit rng) }
  town.plant_trees(road, if course == :park { 1700 } else { 800 }, edit rng)
  town
}

fn band(x: F64, y: F64, to_x: F64, to_y: F64, radius: F64) -> Band {
  Band { from: vec2(x, y), to: vec2(to_x, to_y), radius }
}

fn waters_of(course: Course?) -> List<Band> {
  match course {
    none => [band(-2000.0, 30.0, 2000.0, 30.0, 16.0)]
    some(:harbor) => [
      band(-2000.0, 1292.0, 2000.0, 1292.0, 1000.0),
      band(220.0, 300.0, 220.0, 235.0, 45.0),
    ]
    some(:old_town) => [
      band(900.0, -2000.0, 505.0, 250.0, 18.0), band(505.0, 250.0, 380.0, 350.0, 18.0),
      band(380.0, 350.0, 100.0, 2000.0, 18.0),
    ]
    some(:park) => [
      band(115.0, 350.0, 235.0, 335.0, 45.0), band(240.0, 320.0, 215.0, 195.0, 48.0),
      band(430.0, 140.0, 500.0, 125.0, 34.0),
    ]
  }
}

fn boats_of(course: Course?) -> List<Point> {
  match course {
    none => [vec2(35.0, 27.0), vec2(160.0, 35.0), vec2(270.0, 24.0)]
    some(:harbor) => [
      vec2(60.0, 305.0), vec2(195.0, 225.0), vec2(240.0, 250.0), vec2(205.0, 280.0),
      vec2(300.0, 330.0), vec2(385.0, 304.0),
    ]
    some(:old_town) => [vec2(450.0, 294.0)]
    some(:park) => [vec2(130.0, 365.0), vec2(225.0, 260.0)]
  }
}

fn Band.distance(self, point: Point) -> F64 {
  span = @to - @from
  part = ((point - @from).dot(span) / span.length_squared()).clamp(0.0, 1.0)
  (point - @from.mix(@to, part)).length() - @radius
}

// A point of the roof, where each of `along` and `across` is from -1 to 1.
pub fn House.point(self, along: F64, across: F64) -> Point {
  @center + @along * (along * @half_width) + @along.perpendicular() * (across * @half_depth)
}

pub fn House.corners(self) -> List<Point> {
  [@point(-1.0, -1.0), @point(1.0, -1.0), @point(1.0, 1.0), @point(-1.0, 1.0)]
}

fn House.covers(self, point: Point, margin: F64) -> Bool {
  away = point - @center
  away.dot(@along).abs() < @half_width + margin and away.cross(@along).abs() < @half_depth + margin
}

fn is_on_street(road: Street, point: Point, margin: F64) -> Bool {
  reach = road.half_width + street.sidewalk_meters + margin
  road.slices.any(slice => (slice.center - point).length_squared() < reach * reach)
}

fn Town.is_free(self, road: Street, point: Point, margin: F64) -> Bool {
  @waters.all(water => water.distance(point) > margin + 3.0)
    and @side_streets.all(side => side.distance(point) > margin)
    and not @houses.any(house => house.covers(point, margin))
    and not is_on_street(road, point, margin)
}

fn Town.build_up(edit self, road: Street, edit rng: Rng) {
  var straights = List<Band>(), from = road.slices[0].center
  radius = road.half_width + street.sidewalk_meters
  for bend in road.bends {
    entry = road.slices[bend.first]
    straights.push(Band { from, to: entry.center, radius })
    @add_side_street(road, entry.center, entry.forward())
    from = road.slices[bend.last].center
  }

  straights.push(Band { from, to: road.slice_at(road.end()).center, radius })
  for frontage in straights + @side_streets {
    for side in [-1.0, 1.0] { @add_houses(road, frontage, side, edit rng) }
  }
}

// A side street goes straight on until it meets the course again, or the water.
fn Town.add_side_street(edit self, road: Street, from: Point, heading: Point) {
  var to = from + heading * 35.0
  for _ in 0..28 {
    if is_on_street(road, to, -2.0) or @waters.any(water => water.distance(to) < 14.0) { break }
    if @side_streets.any(other => other.distance(to) < -1.5) { break }
    to += heading * 4.0
  }

  @side_streets.push(Band { from, to, radius: 4.5 })
}

fn Town.add_houses(edit self, road: Street, frontage: Band, side: F64, edit rng: Rng) {
  along = (frontage.to - frontage.from).normalize_or_zero()
  var meters = 0.0
  while meters < (frontage.to - frontage.from).length() {
    (half_width, half_depth) = (mix(4.5, 8.5, rng.float()), mix(4.0, 6.0, rng.float()))
    setback = along.perpendicular() * (side * (frontage.radius + 0.8 + half_depth))
    center = frontage.from + along * (meters + half_width) + setback
    house = House { center, along, half_width, half_depth, color: rng.below(roof_colors) }
    if @has_room_for(road, house) {
      @houses.push(house)
      meters += half_width * 2.0 + (if rng.chance(0.25) { 7.0 } else { 0.6 })
    } else {
      meters += 4.0
    }
  }
}

fn Town.has_room_for(self, road: Street, house: House) -> Bool {
  @is_free(road, house.center, 3.5)
    and house.corners().all(corner => @is_free(road, corner, 0.3))
    and not @houses.any(
      other => other.covers(house.center, 11.0)
        and other.corners().any(corner => house.covers(corner, 0.3))
    )
}

fn Town.plant_trees(edit self, road: Street, tries: Int, edit rng: Rng) {
  (low, high) = road.bounds()
  for _ in 0..tries {
    x = mix(low.x - outskirts_meters, high.x + outskirts_meters, rng.float())
    y = mix(low.y - outskirts_meters, high.y + outskirts_meters, rng.float())
    tree = Tree {
      center: vec2(x, y),
      radius: mix(2.5, 6.0, rng.float()),
      color: rng.below(tree_colors),
    }

    if @is_free(road, tree.center, tree.radius) { @trees.push(tree) }
  }
}
