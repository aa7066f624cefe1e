// What an open piece remembers, so that a slip of a key can be taken back.
import json
import test_tabs { BrowserTab, css, wait }
import ./driving/composing { bars_of, edit_first_climb, enter_bars, open_in_editor, throws_shown }
import ./driving/listening { FakeSpeaker, first_climb_tune, listen, notes_heard }
import ./driving/opening { link_to, open_page, open_page_with }
import ./driving/saving { put_on_shelf, saved_text }
import ./pieces { Bar, Written }
import ./samples {
  Sketch, canter, compose, first_climb, largest_piece, tiptoe, walk, wood_canter, wood_walk,
}
import ./speaker { Speaker }
import ./throws { Throw }

with test_tabs, Speaker = FakeSpeaker {}

fn gaits_offered(tab: BrowserTab, part: Int) -> List<Text> {
  tab.texts(css("#gait-{part - 1} option"))
}

// The wait keeps the next click from being taken for a double tap.
fn remove_part(tab: BrowserTab, part: Int) {
  tab.click("Remove part {part}")
  wait(600ms)
}

test "Up and then Down gives back a gait that's missing, and only to its own part" {
  tab = edit_first_climb([wood_walk])
  tab.press_in("Gait of part 1", "up")
  expect tab.value("Gait of part 1") == "walk" and gaits_offered(tab, 2) == ["Walk"]
  tab.press("down")
  expect tab.value("Gait of part 1") == "canter" and gaits_offered(tab, 2) == ["Walk"]
  expect throws_shown(tab) == ["not found yet", wood_walk.label()]
  tab.click("Copy link")
  expect tab.copied()?.ends_with(link_to(first_climb())) == true
  expect tab.texts(css(".finds h3")) == ["Walk 2"]

  tab.type("Gait of part 1", "Walk")
  tab.reload()
  tab.click("Edit First climb")
  expect gaits_offered(tab, 1) == ["Walk"]
}

test "Up and then Down gives back the sender's throw, and another part gets the listener's" {
  tab = edit_first_climb([wood_walk, wood_canter])
  for key in ["up", "down"] { tab.press_in("Gait of part 1", key) }
  expect saved_text(tab, "First climb") == json.encode(first_climb())
  tab.type("Gait of part 2", "Canter")
  expect throws_shown(tab) == [canter.label(), wood_canter.label()]
}

fn bars_played(tab: BrowserTab) -> List<List<Int>> {
  List.filled_by(tab.count(css(".parts li")), at => bars_of(tab, at + 1))
}

test "Down and then Up in Bars gives back the bar, and other added bars are silent" {
  tab = edit_first_climb([wood_walk])
  for key in ["down", "up"] { tab.press_in("Bars", key) }
  expect listen(tab, "Play First climb") == first_climb_tune
  for bars in [1, 4] { enter_bars(tab, bars) }
  expect bars_played(tab) == [[1], [2]]

  enter_bars(tab, 1)
  tab.reload()
  tab.click("Edit First climb")
  enter_bars(tab, 2)
  expect bars_played(tab) == [[1], []]
}

test "a dropped bar comes back to the part that had it, though the parts have moved" {
  tab = edit_first_climb([wood_walk])
  enter_bars(tab, 1)
  remove_part(tab, 1)
  tab.click("Add a part")
  enter_bars(tab, 2)
  expect bars_played(tab) == [[2], [1]]
  expect gaits_offered(tab, 1) == ["Walk"] and gaits_offered(tab, 2) == ["Walk"]
}

test "entering 3 for 32 costs nothing" {
  piece = largest_piece()
  tab = open_page_with([wood_walk])
  open_in_editor(tab, piece)
  for bars in [3, 32] { enter_bars(tab, bars) }
  expect saved_text(tab, piece.name) == json.encode(piece)
}

test "a shortened piece is played, saved and sent without its dropped bars" {
  tab = edit_first_climb([wood_walk])
  enter_bars(tab, 1)
  shortened = compose("First climb", 1, [
    Sketch { throw: canter, bars: [1] },
    Sketch { throw: wood_walk, note: 7, loudness: :soft, bars: [] },
  ])

  _ = listen(tab, "Play First climb")
  expect notes_heard() == "D E G A B" and saved_text(tab, "First climb") == json.encode(shortened)
  tab.click("Copy link")
  expect tab.copied()?.ends_with(link_to(shortened)) == true
}

test "another tab's edit forgets what could have come back, even if it's undone there" {
  (first, second) = (edit_first_climb([wood_walk]), open_page())
  first.type("Gait of part 1", "Walk")
  enter_bars(first, 1)
  second.click("Edit First climb")
  expect gaits_offered(second, 1) == ["Walk"]
  for note in ["D", "C"] { second.type("Note of part 1", note) }
  enter_bars(first, 2)
  expect gaits_offered(first, 1) == ["Walk"] and bars_played(first) == [[1], []]
}

test "a part's earlier gait outlasts starting over, though its throw is then hidden" {
  tab = edit_first_climb([wood_walk, wood_canter])
  tab.type("Gait of part 2", "Canter")
  for control in ["Start over…", "Erase"] { tab.click(control) }
  tab.type("Gait of part 2", "Walk")
  expect saved_text(tab, "First climb") == json.encode(first_climb())
  expect throws_shown(tab) == ["not found yet", "not found yet"]
}

// In the order of a part's list. The sender and the listener have no throw in common.
table Choice | label: Str | sent: Throw | found: Throw? {
  tiptoe     | "Tiptoe"   | tiptoe      | none
  walk       | "Walk"     | walk        | some(wood_walk)
  canter     | "Canter"   | canter      | some(wood_canter)
}

type Row = Int where 0 <= it <= 2
type Length = Int where 1 <= it <= 4
type Forgetting = close | open_another | reload | edit_in_another_tab

type Step =
  | choose(Row, Choice)
  | resize(Length)
  | resize_and_back(Length)
  | toggle(Row, Length)
  | add
  | remove(Row)
  | edit_another_piece_in_another_tab
  | forget(Forgetting)

type Steps = List<Step> where it.size <= 16

// `had` has each gait that the part has had since the piece was opened, with its throw. `bars` has
// those that were dropped too.
data ModelPart { gait: Choice, had: Map<Choice, Throw>, bars: List<Int> }

fn ModelPart.new(gait: Choice, throw: Throw, bars: List<Int>) -> ModelPart {
  ModelPart { gait, had: Map.of([gait], it => (it, throw)), bars }
}

fn ModelPart.bars_up_to(self, length: Int) -> List<Int> { @bars.filter(bar => bar <= length) }

fn ModelPart.throw_for(self, gait: Choice) -> Throw? {
  if @had.get(gait) is some(throw) { throw } else { gait.found }
}

fn ModelPart.throw(self) -> Throw { @throw_for(@gait) else panic("a part has had its own gait") }

fn ModelPart.offered(self) -> List<Text> {
  Choice.all.filter(gait => @throw_for(gait) is not none).map(gait => "{gait.label}")
}

fn ModelPart.throw_shown(self) -> Text {
  if @gait.found is none { "not found yet" } else { @throw().label() }
}

fn saved_air(tab: BrowserTab) -> Written {
  json.decode<Written>(saved_text(tab, "Air") else panic("the piece is saved"))
}

// It's listed after "Other", whatever it has been renamed to.
const air_title = css(".pieces > li:last-child .title")

fn forget(tab: BrowserTab, way: Forgetting) {
  match way {
    :close => tab.click(air_title)
    :open_another => tab.click("Edit Other")
    :reload => tab.reload()
    :edit_in_another_tab => {
      var written = saved_air(tab)
      written.name = if written.name == "Air" { "Aria" } else { "Air" }
      return tab.store_file("pieces/Air", json.encode(written).bytes)
    }
  }

  tab.click(air_title)
}

test "an open piece remembers just what a plain model does, whatever is done to it" (steps: Steps) {
  tab = open_page_with([wood_walk, wood_canter])
  var length = 3
  var parts = Choice.all.map(it => ModelPart(it, it.sent, [[2, 3], [1, 3], [2]][Int(it)]))
  put_on_shelf(tab, compose("Air", 3, parts.map(it => Sketch { throw: it.throw(), bars: it.bars })))
  put_on_shelf(tab, compose("Other", 1, []))
  for control in ["Pause", "Edit Air"] { tab.click(control) }

  for turn, step in steps {
    match step {
      :choose(at, gait) => if parts.get(at)?.throw_for(gait) is some(throw) {
        tab.type("Gait of part {at + 1}", gait.label)
        parts[at].gait = gait
        parts[at].had[gait] = throw
      }
      :resize(bars) => {
        enter_bars(tab, bars)
        length = bars
      }
      :resize_and_back(other) => {
        before = saved_text(tab, "Air")
        for bars in [other, length] { enter_bars(tab, bars) }
        expect saved_text(tab, "Air") == before
      }
      :toggle(at, bar) => if at < parts.size and bar <= length {
        tab.click("Part {at + 1}, bar {bar}")
        edit bars = parts[at].bars
        if bars.has(bar) { bars.retain(other => other != bar) } else { bars.push(bar) }
      }
      :add => if parts.size < 8 {
        tab.click("Add a part")
        parts.push(ModelPart(:walk, wood_walk, List.filled_by(length, i => i + 1)))
      }
      :remove(at) => if at < parts.size {
        remove_part(tab, at + 1)
        _ = parts.remove(at)
      }
      :edit_another_piece_in_another_tab => put_on_shelf(tab, compose("Other", Bar(turn + 2), []))
      :forget(way) => {
        forget(tab, way)
        parts = parts.map(part => ModelPart(part.gait, part.throw(), part.bars_up_to(length)))
      }
    }

    saved = saved_air(tab)
    expect saved.last_bar == length
    expect saved.parts.map(part => (part.throw, part.bars))
      == parts.map(part => (part.throw(), Set.of(part.bars_up_to(length).map(bar => Bar(bar)))))
    expect tab.texts(css("[id^=gait] option")) == parts.flat_map(part => part.offered())
    expect throws_shown(tab) == parts.map(part => part.throw_shown())
  }
}
