// The three races, and the straight where the bicycle is calibrated.
import vectors { vec2 }
import ./calibration
import ./plan { Plan, corner }

pub table Course | title: Str | meters: Int | marker_meters: Int | morning_celsius: F64
    | afternoon_celsius: F64 {
  harbor   | "Harbor Kilometer" | 1000 | 250 | 11.0 | 23.0
  old_town | "Old Town 1500"    | 1500 | 500 | 8.0  | 24.0
  park     | "Heron Park 2K"    | 2000 | 500 | 13.0 | 34.0
}

pub table blurb(course: Course) -> Str {
  :harbor   => "Wide streets and plain corners. Start here."
  :old_town => "Tight turns, and cones that close half the road."
  :park     => "Long, sweeping bends on a day that turns hot."
}

// The distance at each marker. The last one is the finish.
pub fn Course.markers(self) -> List<Int> {
  claim result.size * @marker_meters == @meters
  claim every i, meters in result { meters == (i + 1) * @marker_meters }

  List.filled_by(@meters / @marker_meters, i => (i + 1) * @marker_meters)
}

// Each street runs on past its distance, so that there's room for a finish that's too far.
pub fn Course.plan(self) -> Plan {
  match self {
    :harbor => harbor_plan()
    :old_town => old_town_plan()
    :park => park_plan()
  }
}

pub fn straight_plan(is_outward: Bool) -> Plan {
  (west, east) = (vec2(0.0, 0.0), vec2(F64(calibration.straight_meters), 0.0))
  (start, end) = if is_outward { (west, east) } else { (east, west) }
  Plan { start, end, half_width: 4.0 }
}

fn harbor_plan() -> Plan {
  Plan {
    start: vec2(10.0, 270.0),
    corners: [
      corner("Customs House", 115.0, 270.0),
      corner("Rope Walk", 115.0, 180.0),
      corner("Chandlery", 30.0, 135.0),
      corner("Signal Hill", 65.0, 35.0, radius: 14.0),
      corner("Chapel", 190.0, 35.0),
      corner("Fish Market", 220.0, 140.0),
      corner("Net Loft", 335.0, 115.0, radius: 16.0),
      corner("Ferry Steps", 320.0, 270.0),
      corner("Lighthouse", 435.0, 270.0, radius: 14.0),
    ],
    end: vec2(445.0, 95.0),
    half_width: 5.5,
  }
}

fn old_town_plan() -> Plan {
  Plan {
    start: vec2(10.0, 340.0),
    corners: [
      corner("West Gate", 115.0, 340.0),
      corner("Bakers Row", 115.0, 255.0, lane: :right_half),
      corner("Tannery", 10.0, 240.0),
      corner("Old Mint", 10.0, 130.0),
      corner("Clock Tower", 105.0, 145.0, lane: :right_half),
      corner("Priory", 130.0, 35.0),
      corner("North Wall", 245.0, 20.0, lane: :left_half),
      corner("Guildhall", 228.0, 135.0),
      corner("Corn Market", 320.0, 160.0),
      corner("Armory", 340.0, 45.0),
      corner("Almshouse", 445.0, 60.0, lane: :left_half),
      corner("Mill Lane", 435.0, 245.0, lane: :left_half),
      corner("Playhouse", 265.0, 250.0),
    ],
    end: vec2(240.0, 430.0),
    half_width: 5.0,
  }
}

fn park_plan() -> Plan {
  Plan {
    start: vec2(310.0, 430.0),
    corners: [
      corner("Boathouse", 30.0, 430.0, radius: 45.0),
      corner("Willows", 10.0, 290.0, radius: 45.0),
      corner("Rose Garden", 150.0, 235.0, radius: 30.0),
      corner("Old Oak", 40.0, 110.0, radius: 40.0),
      corner("Lookout", 150.0, 0.0, radius: 45.0),
      corner("The Dell", 290.0, 130.0, radius: 55.0),
      corner("Bandstand", 410.0, 20.0, radius: 55.0),
      corner("Glasshouse", 600.0, 60.0, radius: 40.0),
      corner("Orchard", 570.0, 205.0, radius: 35.0),
      corner("Hairpin In", 340.0, 240.0, radius: 28.0, lane: :right_half),
      corner("Hairpin Out", 350.0, 320.0, radius: 28.0, lane: :right_half),
      corner("Heronry", 470.0, 315.0, radius: 35.0),
      corner("Tea House", 490.0, 430.0, radius: 30.0),
    ],
    end: vec2(680.0, 430.0),
    half_width: 4.5,
  }
}
