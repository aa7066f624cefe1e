import test_tabs { css, wait }
import ./collection { Collection }
import ./driving/listening { FakeSpeaker }
import ./driving/opening { open_page, open_page_with }
import ./driving/saving { store_throws }
import ./driving/throwing { make_throw, readout }
import ./samples { canter, other_canter, trip, walk }
import ./speaker { Speaker }
import ./throws { Throw, all_throws }

with test_tabs, Speaker = FakeSpeaker {}

const canter_card = "Canter 2·2·3 short, short, long Rubber, push 15, lift 20"
const walk_card = "Walk 2 even Rubber, push 10, lift 26"

test "README.md's example goes from a first throw to a replay" {
  tab = open_page()
  expect tab.name_of(css(".map")) == "Map of throws, aimed at Rubber, push 15, lift 20"
  tab.click("Throw")
  expect readout(tab)[0] == "Listening for a gait…"
  wait(13s)
  expect readout(tab)[0] == "Canter: short, short, long"
  expect tab.texts(css("#collection-title, .finds li")) == ["Collection 1 of 21", canter_card]
  tab.click("Play Canter")
  wait(30s)
  expect readout(tab) == ["Replaying 1 gait", "Canter"]
  tab.click("Stop")
  expect tab.count(css(".ball")) == 0
}

test "a gait is collected at its eighth repeat, with the throw that was made and not the aim since" {
  tab = open_page()
  make_throw(tab, canter)
  tab.type("Push", "40")
  tab.click("Glass")
  wait(11.9s)
  expect tab.texts(css("#collection-title")) == ["Collection 0 of 21"]
  wait(600ms)
  expect tab.is_visible("New gait: Canter")
  tab.reload()
  expect tab.texts(css("#collection-title")) == ["Collection 1 of 21"]
  expect tab.texts(css(".finds li")) == [canter_card]
  expect tab.attribute(css(".finds .round"), "d") == "M2 26 q10 -24 20 0 q10 -24 20 0 q15 -32 30 0"
}

test "finding a gait again leaves it its first throw, which can be thrown again" {
  tab = open_page_with([canter])
  make_throw(tab, other_canter)
  wait(14s)
  expect readout(tab)[0] == "Canter: short, short, long"
  expect tab.count(css(".toast")) == 0
  expect tab.texts(css(".finds li")) == [canter_card]
  tab.click("Rubber, push 15, lift 20")
  expect tab.value("Push") == "15" and readout(tab)[0] == "Listening for a gait…"
  wait(13s)
  expect readout(tab)[0] == "Canter: short, short, long"
}

test "two tabs that hunt at once add to one collection" {
  (first, second) = (open_page(), open_page())
  make_throw(first, canter)
  make_throw(second, other_canter)
  make_throw(second, walk)
  wait(15s)
  expect first.texts(css(".finds li")) == [walk_card, canter_card]
  expect second.texts(css(".finds li")) == [walk_card, canter_card]
}

test "saved text only adds the gaits that its throws produce, and can't stop the hunt" {
  tab = open_page_with([trip, canter, other_canter])
  expect tab.texts(css(".finds li")) == [canter_card]
  tab.store(:local, "notebook", `{"kept":[{"ball":"lead","push":99}]}`)
  tab.reload()
  make_throw(tab, walk)
  wait(6s)
  expect tab.texts(css(".finds li")) == [walk_card]
  expect tab.stored(:local, "notebook.unread") == `{"kept":[{"ball":"lead","push":99}]}`
}

test "gaits are still collected for this visit when storage is full" {
  tab = open_page()
  tab.set_storage_full(true)
  make_throw(tab, canter)
  make_throw(tab, walk)
  wait(13s)
  expect tab.texts(css(".finds li")) == [walk_card, canter_card]
  expect tab.is_visible("Your changes couldn't be saved on this device.")
}

// Only one throw settles into Vault: Rubber, push 39, lift 27.
test "a hint shows where to look, until the gait is found" {
  tab = open_page()
  tab.click("Wood")
  tab.click("Hint for Vault")
  expect tab.texts(css(".legend")) == ["Look for Vault with Rubber, push 37 to 42, lift 25 to 30."]
  expect tab.attribute(css(".hinted"), "x") == "370" and tab.attribute(css(".hinted"), "y") == "10"
  tab.click("Glass")
  expect tab.count(css(".hinted")) == 0
  make_throw(tab, Throw { ball: :rubber, push: 39, lift: 27 })
  wait(20s)
  expect tab.count(css(".hinted")) == 0 and tab.count(css(".missing button")) == 20
}

test "choosing a hint again puts it away" {
  tab = open_page()
  for shown in [1, 0] {
    tab.click("Hint for Vault")
    expect tab.count(css(".hinted")) == shown
  }
}

test "a full collection says so, and all of it can be played" {
  tab = open_page_with(Collection(all_throws()).finds.map(find => find.throw))
  expect tab.texts(css("#collection-title")) == ["Collection 21 of 21"]
  expect tab.count(css(".complete")) == 1
  tab.click("Play all")
  wait(5s)
  expect tab.count(css(".ball")) == 21
}

test "starting over asks first, and leaves no ball to fill the collection again" {
  tab = open_page_with([canter, trip])
  tab.click("Start over…")
  tab.click("Cancel")
  expect tab.texts(css(".finds li")) == [canter_card]
  make_throw(tab, walk)
  tab.click("Play all")
  tab.click("Start over…")
  tab.click("Erase")
  wait(10s)
  expect tab.count(css(".finds li, .ball, .map .settled, .map .stumbled")) == 0
}

test "a new collection can be played while a gait that another tab erased is still playing" {
  (first, second) = (open_page_with([canter]), open_page())
  second.click("Play all")
  first.click("Start over…")
  first.click("Erase")
  make_throw(first, walk)
  wait(6s)
  expect second.is_enabled("Play all")
}

test "Play all is offered exactly when a collected gait isn't playing" {
  choices: List<List<Throw>> = [[], [walk], [canter], [walk, canter]]
  (playing, collected) = (choices[each(0..4)], choices[each(0..4)])
  tab = open_page_with(playing)
  tab.press("r")
  store_throws(tab, collected)
  expect tab.is_enabled("Play all") == collected.any(throw => not playing.has(throw))
}
