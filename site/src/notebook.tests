import test_tabs { BrowserTab, css, wait }
import ./driving/listening { FakeSpeaker }
import ./driving/opening { open_page, open_page_after, open_page_with }
import ./driving/saving { notebook_text, saved_collection, store_throws }
import ./driving/throwing { make_throw, set_tempo }
import ./samples { canter, other_canter, trip, walk }
import ./speaker { Speaker }
import ./throws { all_throws }

with test_tabs, Speaker = FakeSpeaker {}

fn throws_on_cards(tab: BrowserTab) -> List<Text> { tab.texts(css(".finds .link")) }

test "all 21 gaits can be found one after another, and each has its throw after a reload" {
  throws = Collection(all_throws()).finds.map(find => find.throw)
  tab = open_page()
  set_tempo(tab, 4.0)
  for throw in throws { make_throw(tab, throw) }
  wait(15s)
  tab.reload()
  expect tab.texts(css("#collection-title")) == ["Collection 21 of 21"]
  expect throws_on_cards(tab).sorted() == throws.map(throw => throw.label()).sorted()
}

test "a verdict adds to what another tab has saved, even before this one has heard of it" {
  tab = open_page()
  make_throw(tab, walk)
  tab.store(:local, "notebook", notebook_text([canter], [canter]), is_heard: false)
  wait(6s)
  tab.reload()
  expect throws_on_cards(tab) == [walk.label(), canter.label()]
}

test "a gait that was found while storage was full is saved with the next verdict" {
  tab = open_page_with([canter])
  tab.set_storage_full(true)
  make_throw(tab, walk)
  wait(6s)
  tab.set_storage_full(false)
  make_throw(tab, trip)
  wait(3s)
  tab.reload()
  expect throws_on_cards(tab) == [walk.label(), canter.label()]
}

test "what has been erased doesn't come back from another tab, or after a reload" {
  (first, second) = (open_page_with([canter]), open_page())
  expect throws_on_cards(second) == [canter.label()]
  first.click("Start over…")
  first.click("Erase")
  make_throw(second, walk)
  wait(6s)
  first.reload()
  expect throws_on_cards(first) == [walk.label()]
}

test "a damaged throw doesn't cost the listener an undamaged one, even after the next save" {
  damaged = `{"kept":[{"ball":"rubber","push":15,"lift":20}],`
    + `"tried":[{"ball":"rubber","push":99,"lift":20}]}`
  tab = open_page()
  tab.store(:local, "notebook", damaged)
  tab.reload()
  expect throws_on_cards(tab) == [canter.label()]
  make_throw(tab, walk)
  wait(6s)
  expect tab.stored(:local, "notebook") == notebook_text([canter, walk], [canter, walk])
  expect tab.stored(:local, "notebook.replaced") == damaged
}

test "a notebook of every throw can be read, whole or cut short" {
  kept = Collection(all_throws()).finds.map(find => find.throw)
  text = notebook_text(kept, all_throws())
  tab = open_page()
  tab.store(:local, "notebook", text[..text.size - each(0, 10)])
  expect throws_on_cards(tab).sorted() == kept.map(throw => throw.label()).sorted()
  expect tab.count(css(".map .settled, .map .stumbled")) == 1440
}

test "the last throw of all is added to a full notebook, and nothing else changes" {
  kept = Collection(all_throws()).finds.map(find => find.throw)
  others = all_throws().filter(throw => throw != trip)
  tab = open_page()
  tab.store(:local, "notebook", notebook_text(kept, others))
  make_throw(tab, trip)
  wait(2s)
  expect tab.stored(:local, "notebook") == notebook_text(kept, others + [trip])
}

test "the ball that opens the page collects nothing" {
  tab = open_page()
  wait(15s)
  expect tab.count(css(".ball")) == 1 and tab.stored(:local, "notebook") is none
}

// A browser that's killed comes back with the text that it had up to a minute before.
test "a gait outlasts a crash of the browser" {
  tab = open_page_with([canter])
  make_throw(tab, walk)
  wait(6s)
  tab.store(:local, "notebook", notebook_text([canter], [canter]), is_heard: false)
  tab.reload()
  expect throws_on_cards(tab) == [walk.label(), canter.label()]
}

test "a gait outlasts another tab's save in the same instant" {
  tab = open_page()
  make_throw(tab, walk)
  wait(6s)
  store_throws(tab, [canter])
  expect throws_on_cards(tab) == [walk.label(), canter.label()]
}

test "a gait that was found while storage was full outlasts another tab's save" {
  (tab, other) = (open_page(), open_page())
  tab.set_storage_full(true)
  make_throw(tab, walk)
  wait(6s)
  tab.set_storage_full(false)
  make_throw(other, canter)
  wait(13s)
  make_throw(tab, trip)
  wait(3s)
  tab.reload()
  expect throws_on_cards(tab) == [walk.label(), canter.label()]
}

type Mishap = crash | other_tab | full_storage

// `other_canter` finds Canter too, and mustn't take the place of the throw that found it first.
test "whichever saves are undone, every throw keeps its mark and every gait its first throw" {
  set_time_limit(120s)
  (mishap, first_undone) = (each(Mishap.crash, Mishap.other_tab, Mishap.full_storage), each(0..3))
  last_undone = each(first_undone..3)
  tab = open_page()
  set_tempo(tab, 4.0)

  var stale: Text? = none
  for at, throw in [walk, canter, trip, other_canter] {
    if at == first_undone {
      stale = tab.stored(:local, "notebook")
      tab.set_storage_full(mishap == :full_storage)
    }

    make_throw(tab, throw)
    wait(4s)
    if at == last_undone {
      tab.set_storage_full(false)
      tab.store(:local, "notebook", stale, is_heard: mishap != :crash)
      if mishap == :crash {
        tab.reload()
        set_tempo(tab, 4.0)
      }
    }
  }

  expect not tab.texts(css(".toast")).any(text => text.contains("Canter"))
  tab.reload()
  expect throws_on_cards(tab) == [walk.label(), canter.label()]
  expect tab.count(css(".map .settled")) == 3 and tab.count(css(".map .stumbled")) == 1

  tab.click("Start over…")
  tab.click("Erase")
  tab.reload()
  expect tab.count(css(".finds li, .map .settled, .map .stumbled")) == 0
}

test "only a verdict or a confirmed erase changes the saved log or the spares" {
  tab = open_page_after([canter, trip])
  before = saved_collection(tab, [canter, trip])
  expect before.size == 4
  controls = [
    "Play Canter", "Stop", "Play all", "Hint for Vault", "Tempo 1×", "Mute", "Pause", "Resume",
    "Start over…", "Cancel",
  ]
  for control in controls {
    tab.click(control)
    wait(1s)
    expect saved_collection(tab, [canter, trip]) == before
  }

  tab.click("Start over…")
  tab.click("Erase")
  expect saved_collection(tab, [canter, trip]) == [notebook_text([], [])]
}
