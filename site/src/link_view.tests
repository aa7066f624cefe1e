import codec
import json
import test_tabs { css, role, wait }
import ./driving/composing { compose_first_climb, listed, throws_shown }
import ./driving/listening { FakeSpeaker, first_climb_tune, listen, notes_heard }
import ./driving/opening { link_to, open_as_visitor, open_page, open_page_after, open_page_with }
import ./driving/saving { put_on_shelf, saved_collection, saved_text }
import ./driving/throwing { make_throw, readout, set_tempo }
import ./samples {
  Sketch, canter, compose, first_climb, largest_piece, walk, wood_canter, wood_walk,
}
import ./speaker { Speaker }

with test_tabs, Speaker = FakeSpeaker {}

test "a copied link plays the same in a browser that has found nothing, and saves nothing" {
  composer = compose_first_climb()
  composer.click("Copy link")
  link = composer.copied() else panic("the link was copied")
  expect link.starts_with("http") and link.ends_with(link_to(first_climb()))
  expect composer.is_visible("Link copied")

  tab = open_as_visitor(link_to(first_climb()))
  expect tab.texts(css(".opened h2, .opened li")) == [
    "First climb",
    "1 Canter on C, loud Try not found yet",
    "2 Walk on G, soft Try not found yet",
  ]
  expect tab.count(css(".opened .plays")) == 2
    and tab.is_visible(role(:img, "Part 2 plays in bar 2"))
  expect listen(tab, "Play First climb") == first_climb_tune
  tab.click("Close the link")
  tab.reload()
  expect tab.count(css(".opened")) == 0 and listed(tab).is_empty()
  expect tab.stored_keys(:local).is_empty()
}

test "closing a link stops its piece, and leaves nothing of it" {
  tab = open_as_visitor(link_to(first_climb()))
  tab.set_frame_rate(20)
  wait(400ms)
  tab.click("Play First climb")
  wait(1100ms)
  expect notes_heard() == "D E" and tab.address().contains("#piece=")
  tab.click("Close the link")
  expect tab.count(css(".ball")) == 0
  wait(5s)
  expect notes_heard() == "D E" and not tab.address().contains("#piece=") and listed(tab).is_empty()
}

test "a part that enters late, and again in the last bar, is heard there and nowhere else" {
  tab = open_as_visitor(link_to(compose("Late", 32, [
    Sketch { throw: canter, note: 6, bars: [21, 32] },
  ])))
  set_tempo(tab, 4.0)
  expect listen(tab, "Play Late", tempo: 4.0, bars: 34)
    == "A♭ 242.30 1.0, B♭ 244.60 1.0, C♯ 246.76 1.0, E♭ 249.09 1.0, F 251.48 1.0, "
      + "A♭ 374.30 1.0, B♭ 376.60 1.0, C♯ 378.76 1.0, E♭ 381.09 1.0, F 383.48 1.0"
}

test "keeping a piece plays none of its parts, and so finds none of their gaits" {
  part = Sketch { throw: wood_walk, note: 7, loudness: :soft, bars: [2] }
  tab = open_as_visitor(link_to(compose("Septet", 2, List.filled(7, part))))
  tab.click("Keep")
  wait(10s)
  expect notes_heard() == "" and listed(tab) == ["Septet 2 bars, 7 parts"]
  expect tab.texts(css("#collection-title")) == ["Collection 0 of 21"]
  tab.click("Wood")
  expect tab.count(css(".map .settled, .map .stumbled")) == 0
}

test "a piece that's kept is listed once, and adds nothing to the collection or the maps" {
  tab = open_as_visitor(link_to(first_climb()))
  tab.click("Keep")
  expect tab.is_focused("Edit First climb")
    and throws_shown(tab) == ["not found yet", "not found yet"]
  tab.reload()
  expect listed(tab) == ["First climb 2 bars, 2 parts"] and tab.count(css(".opened")) == 0
  expect listen(tab, "Play First climb") == first_climb_tune
  expect tab.texts(css("#collection-title")) == ["Collection 0 of 21"]
  for ball in ["Wood", "Rubber", "Glass"] {
    tab.click(ball)
    expect tab.count(css(".map .settled, .map .stumbled")) == 0
  }
}

test "a piece plays on as it's kept" {
  tab = open_as_visitor(link_to(first_climb()))
  tab.click("Play First climb")
  expect tab.texts(css(".opened [aria-current=true]")) == ["1"]
  tab.click("Keep")
  wait(3s)
  expect tab.texts(css(".pieces [aria-current=true]")) == ["2"]
}

test "a link's piece is known by its own link, and isn't stopped by closing another" {
  tab = open_as_visitor(link_to(first_climb()))
  tab.click("Play First climb")
  tab.visit(link_to(compose("Air", 1, [])))
  expect tab.is_visible("Play Air") and tab.count(css("[aria-current=true]")) == 0
  tab.click("Close the link")
  expect readout(tab)[0] == "Playing First climb"
}

test "a kept piece replaces neither a piece of its name nor a collected throw" {
  tab = open_page_with([wood_canter])
  put_on_shelf(tab, compose("First climb", 1, [Sketch { throw: wood_canter, bars: [1] }]))
  tab.visit(link_to(first_climb()))
  tab.click("Keep")
  tab.reload()
  expect listed(tab) == ["First climb 1 bar, 1 part", "First climb 2 bars, 2 parts"]
  tab.click(css(".pieces > li:first-child .play"))
  wait(3s)
  expect notes_heard() == "D F G A C"
  expect listen(tab, css(".pieces > li:last-child .play")) == first_climb_tune
  expect tab.texts(css(".finds .link")) == [wood_canter.label()]
}

// Its balls make far more than the eight rounds that would collect Canter.
test "nothing that's done with the largest piece changes the saved collection" {
  tab = open_page_after([walk])
  before = saved_collection(tab, [walk, canter])
  expect before.size == 3
  sounds_before = Speaker.play.calls.size
  tab.visit(link_to(largest_piece()))
  set_tempo(tab, 4.0)
  tab.click("Play {largest_piece().name}")
  wait(19s)
  expect Speaker.play.calls.size - sounds_before == 8 * 164
  for control in ["Keep", "Remove part 1"] { tab.click(control) }

  // Sooner than this, only Chromium could tell whether the next click is a double tap.
  wait(600ms)
  for control in [
    "Add a part",
    "Part 1, bar 1",
    "Play {largest_piece().name}",
    "Copy link",
    "Delete…",
    "Delete",
  ] {
    tab.click(control)
  }

  expect listed(tab).is_empty() and saved_collection(tab, [walk, canter]) == before
}

fn altered(from: Str, to: Str) -> Text {
  "/#piece={codec.base64_url(json.encode(first_climb()).replace(from, to))}"
}

fn with_parts(count: Int) -> Text {
  part = json.encode(first_climb().written().parts[0])
  altered(`"parts":[`, `"parts":[` + "{part},".repeat(count - 2))
}

fn with_bars(count: Int) -> Text { altered(`"last_bar":2`, `"last_bar":` + "{count}") }

test "a link may have eight parts, or 32 bars" {
  expect open_as_visitor(each(with_parts(8), with_bars(32))).is_visible("Keep")
}

test "a link that's cut short, breaks a limit or stumbles is refused, and the page goes on" {
  whole = link_to(first_climb())
  tab = open_page()
  put_on_shelf(tab, first_climb())
  tab.visit(
    each(
      "{whole[..whole.size / 2]}",
      with_parts(9),
      with_bars(33),
      altered(`"lift":20`, `"lift":10`),
      "/#piece=%E0%A4%",
    )
  )
  expect tab.texts(css(".opened [role=alert]")) == ["This link isn't a playable piece."]
  expect not tab.is_visible("Keep") and listed(tab) == ["First climb 2 bars, 2 parts"]
  expect saved_text(tab, "First climb") == json.encode(first_climb())
  make_throw(tab, walk)
  wait(6s)
  expect tab.texts(css("#collection-title")) == ["Collection 1 of 21"]
}

test "on a phone, a link opens with Play in view, even in a tab that was scrolled away" {
  tab = open_page()
  tab.resize(360, 740)
  tab.click("New piece")
  tab.visit(link_to(largest_piece()))
  if each(false, true) { tab.reload() }
  wait(1s)
  play = tab.bounding_box(css(".opened .play"))
  expect tab.bounding_box(css(".stage")).height <= play.y <= 740.0 - play.height
  expect not tab.overflows_horizontally(css("html"))
}

test "clicking and typing at random, with a link and a piece open, breaks nothing" {
  set_time_limit(120s)
  tab = open_page_with([canter])
  put_on_shelf(tab, first_climb())
  tab.visit(link_to(first_climb()))
  tab.click("Edit First climb")
  tab.run_random_steps(40)
}
