// Reads back the figures that the page shows, and what the map draws.
import test_tabs { BrowserTab, css }
import vectors { vec2 }
import ../rules/plan { Point }

pub fn reading(tab: BrowserTab) -> Int {
  tab.texts(css(".counter span")).join("").to_int() else panic("the counter shows no number")
}

pub fn rows(tab: BrowserTab, table: Str) -> List<Text> { tab.texts(css("{table} tbody tr")) }

// Reads a figure such as "−1,204.50 m".
pub fn number(shown: Str) -> F64 {
  shown.cut(' ').0.replace(",", "").replace("−", "-").to_float() else panic("that's no number")
}

pub fn whole_number(shown: Str) -> Int { number(shown).to_int() else panic("that's no number") }

pub fn drawn_points(tab: BrowserTab, selector: Str) -> List<Point> {
  path = (tab.attribute(css(selector), "d") else "").replace("M", "").replace(",", " ")
  xy = path.split(' ').list().map(number)
  List.filled_by(xy.size / 2, i => vec2(xy[i * 2], xy[i * 2 + 1]))
}

// The part of the land that the map shows, in meters.
pub data MapView { corner: Point, size: Point }

pub fn map_view(tab: BrowserTab) -> MapView {
  [x, y, width, height] = (tab.attribute("Map", "viewBox") else "").split(' ').list().map(number)
    else panic("the map's viewBox isn't four numbers")
  MapView { corner: vec2(x, y), size: vec2(width, height) }
}
