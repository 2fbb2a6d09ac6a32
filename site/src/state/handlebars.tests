import test_tabs { BrowserTab, css, wait }
import ../steps/looking { map_view, number, reading, rows }
import ../steps/opening { open_course }
import ../steps/riding { click_map }

with test_tabs

fn is_still(tab: BrowserTab) -> Bool {
  wait(200ms)
  before = reading(tab)
  wait(1s)
  reading(tab) == before
}

test "a click rides to that point, and the counter shows how far it was" {
  set_time_limit(2m)
  tab = open_course()
  click_map(tab, 50.0, 0.0)
  wait(5s)

  // 50 m is 563.8 counts, and she stops up to 15 cm before her target.
  expect 104_562 <= reading(tab) <= 104_563 and is_still(tab)
}

test "a click that trembles keeps its aim, though the map slides beneath it" {
  set_time_limit(2m)
  tab = open_course()
  click_map(tab, 90.0, 0.0)
  wait(800ms)
  before = map_view(tab).corner.x
  tab.point_at("Map", 100.0, 0.0)
  tab.pointer_down()
  wait(each(100ms, 200ms))
  slid = map_view(tab).corner.x - before

  // These are about one pixel, and about twelve.
  tab.point_at("Map", 100.0 + slid, each(0.2, -2.0))
  tab.pointer_up()
  wait(5s)

  // 100 m is 1,127.5 counts.
  expect slid > 1.0 and 105_125 <= reading(tab) <= 105_127
}

test "a held pointer leads her on past the point that was first under it" {
  set_time_limit(2m)
  tab = open_course()
  tab.point_at("Map", 30.0, 0.0)
  tab.pointer_down()
  wait(3s)
  expect reading(tab) > 105_000
}

test "a held pointer that's moved leads her to the side" {
  set_time_limit(2m)
  tab = open_course()
  tab.point_at("Map", 30.0, 0.0)
  tab.pointer_down()
  tab.point_at("Map", 30.0, 3.0)
  wait(1s)
  expect number(
    (tab.attribute(css(".rider"), "transform") else "").split(' ').list()[1].replace(")", "")
  ) > 1.0
}

test "a key pedals only while it's down" {
  set_time_limit(2m)
  tab = open_course()
  tab.key_down("up")
  expect not is_still(tab)
  tab.key_up("up")
  expect is_still(tab)
}

test "a key that's still down at the far nail doesn't start the ride back" {
  set_time_limit(2m)
  tab = open_course()
  tab.key_down("up")
  wait(7s)
  tab.key_repeat("up")
  expect is_still(tab) and reading(tab) == 107_382
}

test "the brake stops her on the way to a target" {
  set_time_limit(2m)
  tab = open_course()
  click_map(tab, 90.0, 0.0)
  wait(500ms)
  tab.press("down")
  expect is_still(tab) and 104_000 < reading(tab) < 104_500
}

test "W pedals to the far nail, and S brakes" {
  set_time_limit(2m)
  tab = open_course()
  tab.key_down("w")
  wait(7s)
  tab.key_up("w")
  expect rows(tab, ".readings") == ["Ride 1 104,000 107,382 3,382"]

  // The spot is 90 m back along the straight, which is over 1,000 counts.
  click_map(tab, 210.0, 0.0)
  wait(500ms)
  tab.press("s")
  expect is_still(tab) and 107_382 < reading(tab) < 107_882
}

test "W does nothing while Alt is held" {
  set_time_limit(2m)
  tab = open_course()
  tab.key_down("alt")
  tab.key_down("w")
  expect is_still(tab) and reading(tab) == 104_000
}

test "a touch that's interrupted stops her" {
  set_time_limit(2m)
  tab = open_course()
  tab.finger_down("Map", 60.0, 0.0)
  wait(1s)
  tab.cancel_touch()
  expect is_still(tab) and reading(tab) > 104_000
}

test "a pinch zooms the map, and she rides nowhere" {
  set_time_limit(2m)
  tab = open_course()
  before = map_view(tab).size.x
  tab.finger_down("Map", 30.0, -10.0)
  tab.finger_down("Map", 30.0, 10.0, finger: 2)
  zoom = each(2.0, 0.6)
  tab.finger_move("Map", 30.0, 20.0 * zoom - 10.0, finger: 2)

  // The finger that's left behind doesn't steer either.
  (lifted, left) = each((1, 2), (2, 1))
  tab.finger_up(finger: lifted)
  tab.finger_move("Map", 40.0, 0.0, finger: left)
  wait(1s)
  tab.finger_up(finger: left)
  wait(2s)
  expect reading(tab) == 104_000 and (before / map_view(tab).size.x).is_near(zoom, 0.05)

  tab.finger_down("Map", 20.0, 0.0)
  tab.finger_up()
  expect not is_still(tab)
}

test "a click still lands where it's aimed after zooming in" {
  set_time_limit(2m)
  tab = open_course()
  tab.click("Zoom in")
  wait(3s)
  click_map(tab, 50.0, 0.0)
  wait(5s)
  expect 104_562 <= reading(tab) <= 104_563
}

test "a hovering mouse shows its line, and moves nothing" {
  set_time_limit(2m)
  tab = open_course()
  tab.point_at("Map", 50.0, 2.0)
  expect tab.count(css(".preview")) == 1 and is_still(tab)
  tab.hover("All courses")
  expect tab.count(css(".preview")) == 0
}
