// The paint on the road, and the labels beside it.
import ../rules/plan { Point, Slice }
import ../rules/street { Street }
import ../state/viewport
import ./paths

pub type Tone = plain | dark | accent | line | lost | gained

// A label that stands clear of its point, in the direction `away`. It keeps its size as the map is
// zoomed, but shrinks a little when the map is so small that labels would crowd it.
pub view Sign(at: Point, away: Point, words: Str, tone: Tone = :plain) {
  width = F64(words.char_count()) * 7.2 + 16.0
  (x, y) = (away.x * (width / 2.0 + 5.0), away.y * 17.0)
  shrink = (0.75 / viewport.meters_per_pixel).clamp(0.68, 1.0)

  <g class="sign sign-{tone.name}" transform={paths.pinned(at, viewport.meters_per_pixel * shrink)}>
    <rect x={x - width / 2.0} y={y - 11.0} width={width} height="22" rx="11"/>
    <text x={x} y={y + 4.5}>{words}</text>
  </g>
}

// A line across the road, with a label at one end.
pub view CrossLine(road: Street, progress: F64, words: Str, tone: Tone = :dark) {
  slice = road.slice_at(progress)

  <path class="cross-line" d={across(slice, road.half_width)}/>
  <Sign at={slice.point(road.half_width)} away={slice.right} words={words} tone={tone}/>
}

fn across(slice: Slice, half_width: F64) -> Text {
  paths.line([slice.point(-half_width), slice.point(half_width)])
}

// A chalk line and an arrow at the end of each section.
pub view Checkpoints(road: Street) {
  for index in road.checkpoints() if F64(index) < road.end() {
    slice = road.slices[index]
    <path class="chalk" d={across(slice, road.half_width)}/>
    <path
      class="arrow"
      d="M1.5,-1.5L3.2,0L1.5,1.5"
      transform={paths.facing(slice.center, slice.forward())}
    />
  }
}

// A label on the outside of a bend, where it won't hide the line.
pub view BendSign(road: Street, index: Size, words: Str, tone: Tone = :plain) {
  bend = road.bends[index]
  slice = road.slices[bend.apex()]
  outside = -bend.turn.sign()

  <Sign
    at={slice.point(outside * (road.half_width + 1.0))}
    away={slice.right * outside}
    words={words}
    tone={tone}
  />
}
