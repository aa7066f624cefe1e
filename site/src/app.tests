import test_tabs { css, open_tab, wait }

with test_tabs

test "the page opens on twelve treads, with a ball already climbing them" {
  tab = open_tab("/")
  expect tab.texts(css(".tread")).sorted().join(" ") == "A A♭ B B♭ C C♯ D E E♭ F F♯ G"
  before = tab.attribute(css(".ball .body"), "cx")
  wait(300ms)
  expect tab.attribute(css(".ball .body"), "cx") != before
}

test "the octaves that are drawn are those of the tread that was last struck" {
  tab = open_tab("/")
  expect tab.attribute(css(".octaves path"), "d")
    == "M0 44V44M24 43V44M48 34V44M72 15V44M96 4V44M120 15V44M144 34V44M168 43V44"

  // The ball leaves B♭, and its first two jumps are of two treads each.
  wait(1s)
  expect tab.texts(css(".octaves")) == ["D in eight octaves"]
  expect tab.attribute(css(".octaves path"), "d")?.starts_with("M4 44V44M28 42V44") == true
}

test "on a phone, the stair and the whole map are in view together" {
  tab = open_tab("/")
  tab.resize(360, 740)
  expect not tab.overflows_horizontally(css("html"))
  map = tab.bounding_box(css(".map"))
  expect map.y + map.height <= 740.0 and not map.overlaps(tab.bounding_box(css(".stage")))
}

test "on a phone, the treads' names are large enough to read" {
  tab = open_tab("/")
  (width, height) = each((360, 740), (740, 360))
  tab.resize(width, height)
  expect tab.bounding_boxes(css(".tread text")).all(name => name.height >= 15.0)
}

test "the map's labels are clear of every place where a mark can be" {
  tab = open_tab("/")
  tab.resize(each(360, 1280), 740)
  map = tab.bounding_box(css(".map"))
  expect tab.texts(css(".axis")) == ["lift →", "push →"]
  expect not tab.bounding_boxes(css(".axis")).any(label => label.overlaps(map))
}

test "clicking and typing at random breaks nothing" {
  set_time_limit(120s)
  tab = open_tab("/")
  tab.set_frame_rate(4)
  tab.click("Throw a handful")
  wait(13s)
  tab.run_random_steps(40)
}

test "a ball's trail ends at the ball" {
  tab = open_tab("/")
  wait(700ms)
  ball = ["cx", "cy"].filter_map(name => tab.attribute(css(".ball .body"), name)?.to_float())
  trail = tab.attribute(css(".ball polyline"), "points") else panic("a ball has a trail")
  expect trail.ends_with(" {ball[0].to_fixed(1)},{ball[1].to_fixed(1)}")
}

test "asking for a hint scrolls the map back into view" {
  tab = open_tab("/")
  tab.resize(360, 740)
  tab.click("Hint for Soar")
  wait(1s)
  map = tab.bounding_box(css(".map"))
  expect tab.bounding_box(css(".stage")).height <= map.y <= 740.0 - map.height
}
