// Checks that the page fits its window.
import test_tabs { BrowserTab, css, wait }

// A window is a width and a height, and none is in two of these lists. These are small phones,
// upright and on their sides.
pub const phones: List<(Int, Int)> = [(320, 640), (568, 320), (667, 375)]

// These go through the widths that README.md allows, at the lowest height for each, and then the
// windows where the notebook is at its narrowest.
const edge_windows: List<(Int, Int)> = List
    .filled_by(17, i => 321 + 40 * i)
    .map(width => (width, if width < 568 { 550 } else { 320 }))
  + [(320, 550), (551, 550), (640, 400), (761, 1024)]

// These are two wider phones, and what a scroll bar leaves of the notebook in the smallest window,
// each way up.
const other_narrow_windows: List<(Int, Int)> = [(360, 640), (390, 800), (305, 640), (522, 320)]

// No page of the notebook has nearly this many controls.
const most_presses = 100

// Tabs down the notebook's page, and names each control that's behind its footer when it's reached.
pub fn tabbed_to_unseen(tab: BrowserTab) -> List<Text> {
  control = css(".notebook :is(button, input):focus")

  // Tab skips a footer whose buttons are all disabled, and leaves the notebook instead.
  is_footer_skipped = tab.count(css("footer button:enabled")) == 0
  var unseen = List<Text>()
  tab.press_in("Zoom in", "tab")
  for _ in 0..most_presses {
    if tab.count(css("footer :focus")) == 1 { return unseen }
    if is_footer_skipped and tab.count(css(".notebook :focus")) == 0 { return unseen }
    if tab.count(control) == 1
        and tab.bounding_box(control).overlaps(tab.bounding_box(css("footer"))) {
      unseen.push(tab.name_of(control))
    }

    tab.press("tab")
  }

  panic("Tab never reached the end of the notebook's page")
}

// Any small word after a number in the notebook is taken for its unit, and has to be on its line.
pub fn figures_keep_their_units(tab: BrowserTab) {
  words = tab.texts(css(".notebook")).join("").split(' ').list()
  var pairs = List<Text>()
  for i in 1..words.size {
    // The numbers in "Rides 1 and 3 agree" are names, and not figures.
    if words.get(i - 2) == "Rides" or words.get(i - 4) == "Rides" { continue }
    if words[i - 1].bytes.last() is some('0'..='9') and words[i].bytes.first() is some('a'..='z') {
      pairs.push(words[i - 1..i + 1].join(" "))
    }
  }

  expect tab.texts(css(".notebook .figure")).map(figure => figure.split(' ').list()[..2].join(" "))
    == pairs

  // Only the certificate's length has a line that's as high as two of the smallest.
  expect tab.bounding_boxes(css(".notebook .figure:not(.length *)")).all(box => box.height < 30.0)
}

// Nothing scrolls sideways, and each button, choice, figure and step holds its own words.
fn all_is_whole_at(tab: BrowserTab, width: Int, height: Int) {
  tab.resize(width, height)
  wait(200ms)
  holders = [
    "html, header, .courses li, .notebook, .bends, .readings, .compared, footer, dialog",
    "button, label, td, h1, h2, p, dl div, .badge",
  ]
  for selector in holders { expect not tab.overflows_horizontally(css(selector)) }
  expect tab.bounding_boxes(css("button, label, header li, td"))
    .all(box => 0.0 <= box.x <= F64(width) - box.width)

  neighbors =
    tab.bounding_boxes(css(".field > header > *, .notebook footer button, .courses button"))
  for i, box in neighbors { expect not neighbors[..i].any(other => other.overlaps(box)) }
  expect tab.count(css("header li")) == 5 or tab.count(css(".home")) == 1
}

// The window is wide again afterward, so that she can ride in long hops.
pub fn all_is_whole(tab: BrowserTab, windows: [(Int, Int)] = phones + edge_windows) {
  for (width, height) in windows { all_is_whole_at(tab, width, height) }
  tab.resize(1280, 800)
}

// This is slower, since it also tabs down a narrow notebook and reads its figures.
pub fn all_is_whole_and_usable(tab: BrowserTab) {
  all_is_whole(tab)
  for (width, height) in phones + other_narrow_windows {
    tab.resize(width, height)
    wait(1s)
    expect not tab.overflows_horizontally(
      css(".notebook, .bends, .readings, .compared, fieldset label")
    )
    expect width < 320 or not tab.overflows_horizontally(css("html"))
    expect tabbed_to_unseen(tab) == []
    figures_keep_their_units(tab)
  }

  tab.resize(1280, 800)
}
