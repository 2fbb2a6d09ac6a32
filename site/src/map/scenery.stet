// The parts of a map that stay still: the town, and the street through it.
import vectors { vec2 }
import ../rules/courses { Course }
import ../rules/plan { Point, Slice, clearance, direction }
import ../rules/street { Street }
import ./paths
import ./town { Band, House, Town }

// With no course, this is the calibration straight. `daytime` runs from 0 in the early morning to 1
// in the afternoon, and swings the shadows around.
pub view Scenery(course: Course?, daytime: F64 = 1.0) {
  live road = Street(course?.plan() else courses.straight_plan(true))
  live around = Town(@road, course)
  live shadows = shadows_of(@around)

  <g class="scenery">
    <Ground around={@around}/>
    <Road road={@road}/>
    <path
      class="shadow"
      d={@shadows}
      transform="translate({(daytime * 3.4 - 2.2).to_fixed(1)} 1.1)"
    />
    <Roofs houses={@around.houses}/>
    <Trees around={@around}/>
  </g>
}

fn shadows_of(around: Town) -> Text {
  houses = around.houses.map(house => paths.polygon(house.corners().reversed()))
  (houses + around.trees.map(tree => paths.circle(tree.center, tree.radius))).join("")
}

view Ground(around: Town) {
  <g class="shore"><Bands bands={around.waters} margin={2.5}/></g>
  <g class="shallows"><Bands bands={around.waters} margin={0.0}/></g>
  <g class="water"><Bands bands={around.waters} margin={-4.0}/></g>
  <g class="side-walk"><Bands bands={around.side_streets} margin={0.0}/></g>
  <g class="side-street"><Bands bands={around.side_streets} margin={-1.4}/></g>
  for i, boat in around.boats key i {
    <g transform={paths.facing(boat, direction(F64(i) * 2.8 - 0.3))}>
      <path class="hull" d="M-4.5,-1.4H1Q3.6,-1.3 5,0Q3.6,1.3 1,1.4H-4.5Z"/>
      <rect class="cabin" x="-2.6" y="-0.8" width="3.4" height="1.6" rx="0.4"/>
    </g>
  }
}

view Bands(bands: [Band], margin: F64) {
  for i, band in bands key i {
    <path d={paths.line([band.from, band.to])} stroke-width={(band.radius + margin) * 2.0}/>
  }
}

view Roofs(houses: [House]) {
  for color in 0..town.roof_colors {
    roofs =
      houses.filter(house => house.color == color).map(house => paths.polygon(house.corners()))
    <path class="roof-{color}" d={roofs.join("")}/>
  }
  <path class="roof-shade" d={houses.map(shaded_slopes).join("")}/>
}

// One side and one end of a hipped roof.
fn shaded_slopes(house: House) -> Text {
  south = if house.along.x > 0.0 { 1.0 } else { -1.0 }
  outline = [(-1.0, 1.0), (-0.5, 0.0), (0.5, 0.0), (1.0, -1.0), (1.0, 1.0)]
  paths.polygon(outline.map(((along, across)) => house.point(along * south, across * south)))
}

view Trees(around: Town) {
  for color in 0..town.tree_colors {
    trees = around.trees.filter(tree => tree.color == color)
    lights = trees.map(
      tree => paths.circle(tree.center - vec2(0.1, 0.25) * tree.radius, tree.radius * 0.6)
    )
    <path
      class="tree-{color}"
      d={trees.map(tree => paths.circle(tree.center, tree.radius)).join("")}
    />
    <path class="tree-light" d={lights.join("")}/>
  }
}

view Road(road: Street) {
  (curb, wall) = (road.half_width, road.half_width + street.sidewalk_meters)

  <path class="sidewalk" d={strip(road, _ => (-wall, wall))}/>
  <path class="curb" d={strip(road, _ => (-curb - 0.3, curb + 0.3))}/>
  <path class="closed-lane" d={strip(road, _ => (-curb, curb))}/>
  <path class="asphalt" d={strip(road, open_edges)}/>
  <path class="center-line" d={paths.line(road.slices.map(slice => slice.center))}/>
  <path class="cones" d={cones(road).map(cone => paths.circle(cone, 0.42)).join("")}/>
}

// The offsets of the curbs or cones on each side of the open lane.
fn open_edges(slice: Slice) -> (F64, F64) {
  (slice.left_limit - clearance, slice.right_limit + clearance)
}

fn strip(road: Street, edges: fn(Slice) -> (F64, F64)) -> Text {
  left = road.slices.map(slice => slice.point(edges(slice).0))
  right = road.slices.map(slice => slice.point(edges(slice).1))
  paths.polygon(left + right.reversed())
}

// The cones stand just outside the open lane, a couple of meters apart.
fn cones(road: Street) -> List<Point> {
  var placed = List<Point>()
  for half in 0..road.slices.size * 2 - 1 {
    slice = road.slice_at(F64(half) / 2.0)
    (left, right) = open_edges(slice)
    for offset in [left - 0.4, right + 0.4] {
      cone = slice.point(offset)
      is_crowded = placed.last() is some(last) and (last - cone).length() < 2.0
      if offset.abs() < road.half_width and not is_crowded { placed.push(cone) }
    }
  }

  placed
}
