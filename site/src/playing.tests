// Pieces on the stage.
import test_tabs { css, wait }
import ./driving/composing { compose_first_climb, edit_first_climb, listed, throws_shown }
import ./driving/listening { FakeSpeaker, first_climb_tune, listen, notes_heard, sounds_heard }
import ./driving/opening { open_page }
import ./driving/saving { put_on_shelf }
import ./driving/throwing { make_throw, readout, set_tempo, tempos }
import ./samples { Sketch, canter, compose, tiptoe, wood_canter }
import ./speaker { Speaker }

with test_tabs, Speaker = FakeSpeaker {}

test "a piece plays once, as it was composed, and the same after a reload" {
  tab = compose_first_climb()
  expect listen(tab, "Play First climb") == first_climb_tune and Speaker.wake.calls.size == 1
  expect tab.count(css(".ball")) == 0
  tab.reload()
  expect listed(tab) == ["First climb 2 bars, 2 parts"]
  expect listen(tab, "Play First climb") == first_climb_tune
}

test "the notes and beats are the same at every tempo, wherever the stair has turned to" {
  tab = edit_first_climb([canter])
  tempo = tempos[each(0..4)]
  set_tempo(tab, tempo)
  wait(1400ms)
  expect listen(tab, "Play First climb", tempo: tempo) == first_climb_tune
}

test "the current bar is marked, and only its balls are seen" {
  tab = edit_first_climb([canter])
  tab.click("Play First climb")
  for bar in 1..=2 {
    wait(2s)
    expect tab.texts(css(".score [aria-current=true]")) == ["{bar}"]
      and tab.count(css(".ball")) == 1
    expect readout(tab) == ["Playing First climb", "Bar {bar} of 2"]
  }

  wait(1s)
  expect tab.count(css(".score [aria-current=true]")) == 0 and tab.is_visible("Play First climb")
}

test "a long grid scrolls to keep the current bar in view" {
  tab = edit_first_climb([canter])
  tab.resize(360, 740)

  // Leaving the field enters the length too.
  tab.type("Bars", "32")
  set_tempo(tab, 4.0)
  tab.click("Play First climb")
  wait(6s)
  (grid, bar) =
    (tab.bounding_box(css(".score")), tab.bounding_box(css(".score [aria-current=true]")))
  expect readout(tab)[1] == "Bar 11 of 32"
  expect grid.x + 96.0 <= bar.x <= grid.x + grid.width - bar.width
}

test "a piece waits while it's paused, and goes on unheard while it's muted" {
  tab = edit_first_climb([canter])
  tab.click("Play First climb")
  tab.click("Pause")
  wait(10s)
  tab.click("Mute")
  tab.click("Resume")
  wait(2500ms)
  expect notes_heard() == ""
  tab.click("Unmute")
  wait(3s)
  expect notes_heard() == "A B C♯ E♭ F G"
}

test "an edit is heard at the next play" {
  tab = edit_first_climb([canter])
  tab.click("Play First climb")
  tab.click("Part 2, bar 2")
  wait(5s)
  tab.click("Play First climb")
  wait(5s)
  expect notes_heard() == "D E G A B A B C♯ E♭ F G D E G A B"
}

test "a piece ends a replay, or another piece" {
  tab = edit_first_climb([canter])
  put_on_shelf(tab, compose("Air", 1, [Sketch { throw: wood_canter, bars: [1] }]))
  tab.click(each("Play all", "Play Air"))
  expect listen(tab, "Play First climb") == first_climb_tune
}

test "a throw, a replay, either Stop or deleting it ends a piece" {
  tab = edit_first_climb([canter])
  tab.click("Play First climb")
  wait(1s)
  control = each(
    "Throw",
    "Throw a handful",
    "Play Canter",
    "Play all",
    "Stop",
    "Stop First climb",
    "Delete…",
  )
  tab.click(control)
  if control == "Delete…" { tab.click("Delete") }
  expect readout(tab)[0] != "Playing First climb"

  // Walk's is the only wooden ball.
  wait(4s)
  expect notes_heard().starts_with("D")
    and not sounds_heard().any(it => it.voice is :tone(_, :wood))
}

test "a ball that was thrown before a piece still gets its verdict" {
  tab = edit_first_climb([canter])
  make_throw(tab, tiptoe)
  tab.click("Play First climb")
  wait(2s)
  expect tab.texts(css(".finds h3")) == ["Canter 2·2·3"]
  wait(2s)
  expect tab.texts(css(".finds h3")) == ["Tiptoe 1", "Canter 2·2·3"]
  expect readout(tab)[0] == "Playing First climb"
}

test "the parts of the fullest bar are together no louder than one" {
  tab = open_page()
  quartet = List.filled(4, Sketch { throw: canter, bars: [1] })
  put_on_shelf(
    tab,
    compose("Air", 2, quartet + [Sketch { throw: canter, loudness: :medium, bars: [2] }]),
  )
  tab.click("Play Air")
  wait(5s)
  expect sounds_heard().map(it => it.volume) == List.filled(20, 0.25) + List.filled(5, 0.1375)
}

test "starting over stops a piece and keeps it playable, as its question says" {
  tab = compose_first_climb()
  tab.click("Play First climb")
  tab.click("Start over…")
  expect tab.has_text(css("dialog"), "your pieces are all kept, and can still be played")
  tab.click("Erase")
  wait(5s)
  expect notes_heard() == "" and tab.texts(css("#collection-title")) == ["Collection 0 of 21"]
  expect throws_shown(tab) == ["not found yet", "not found yet"]
  tab.reload()
  expect listen(tab, "Play First climb") == first_climb_tune
}
