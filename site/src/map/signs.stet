// The paint on the road, and the labels beside it.
import ../rules/plan { Slice }
import ../rules/street { Street }
import ../state/viewport
import ./labels { Group, Label, Placed, arrange, height }
import ./paths

// All the map's labels are drawn at once, since each has to keep clear of the rest. They keep their
// size as the map is zoomed, but shrink a little when it's so small that they would crowd it.
pub view Signs(road: Street, shown: List<Label>) {
  live bounds = road.bounds()
  live scale = viewport.meters_per_pixel * (0.75 / viewport.meters_per_pixel).clamp(0.68, 1.0)
  live arranged = arrange(shown, viewport.area_around(@bounds), @scale)

  for group in Group.all {
    <g class={group.class}>
      for i, placed in @arranged if placed.label.group == group key i {
        <Sign placed={placed} scale={@scale}/>
      }
    </g>
  }
}

view Sign(placed: Placed, scale: F64) {
  (label, middle) = (placed.label, placed.offset)

  <g class="sign sign-{label.tone.name}" transform={paths.pinned(label.at, scale)}>
    <rect
      x={middle.x - label.width() / 2.0}
      y={middle.y - height / 2.0}
      width={label.width()}
      height={height}
      rx={height / 2.0}
    />
    <text x={middle.x} y={middle.y + 4.5}>{label.words}</text>
  </g>
}

pub view CrossLine(road: Street, progress: F64) {
  <path class="cross-line" d={across(road.slice_at(progress), road.half_width)}/>
}

fn across(slice: Slice, half_width: F64) -> Text {
  paths.line([slice.point(-half_width), slice.point(half_width)])
}

// A chalk line and an arrow at the end of each section.
pub view Checkpoints(road: Street) {
  for index in road.checkpoints() if F64(index) < road.end() {
    slice = road.slices[index]
    <path class="chalk" d={across(slice, road.half_width)}/>
    <path
      class="arrow"
      d="M1.5,-1.5L3.2,0L1.5,1.5"
      transform={paths.facing(slice.center, slice.forward())}
    />
  }
}
