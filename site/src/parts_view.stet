// The settings of a piece's parts, and the buttons that try them.
import icons { Icon }
import ./aim
import ./buttons_view { IconButton }
import ./collection { Find }
import ./double_taps
import ./drafts { Draft, Row }
import ./guide { Species, identify }
import ./hunt { Hunt }
import ./notebook
import ./pieces { Loudness, Part, Piece, most_parts }
import ./shelf
import ./stage
import ./tones { note_name, tread_count }

// In the order of the collection's cards.
live finds: List<Find> = Species.all.filter_map(species => notebook.collection.get(species.gait()))

pub view PartsEditor(draft: Draft) {
  live piece = draft.piece()

  fn add() {
    find = @finds[0]
    shelf.change(it => it.add_part(find))
    Window.focus("gait-{@piece.parts.size}")
  }

  <ol class="parts" aria-label="Parts" tabindex="-1">
    for at, row in draft.rows key at { <PartFields at={at} row={row}/> }
  </ol>
  <div class="adding">
    <button class="small" disabled={@finds.is_empty() or @piece.is_full()} on.click={add()}>
      <Icon name={icons.plus}/>"Add a part"
    </button>
    if @piece.is_full() {
      <small class="muted">"A piece has up to {most_parts} parts."</small>
    } else if @finds.is_empty() {
      <small class="muted">"Collect a gait first."</small>
    }
  </div>
}

view PartFields(at: Size, row: Row) {
  live species = identify(row.part.gait())
  live offered = Species.all.filter(it => row.offer(it.gait(), notebook.collection) is not none)

  fn remove(click: PointerEvent) {
    double_taps.drop_second(click)
    shelf.change(it => it.remove_part(at))
  }

  <li class="settings">
    <span class="gait" style.--gait-hue={@species.hue()}>"{at + 1}"</span>
    <select
      id="gait-{at}"
      aria-label="Gait of part {at + 1}"
      value={@species}
      on.change={shelf.change(it => it.choose_gait(at, value.gait(), notebook.collection))}
    >
      for choice in @offered {
        <option value={choice.name}>{choice.label}</option>
      }
    </select>
    <select
      aria-label="Note of part {at + 1}"
      value={row.part.note}
      on.change={shelf.change(it => it.set_note(at, value))}
    >
      for note in 0..tread_count { <option value={note}>{note_name(note)}</option> }
    </select>
    <select
      aria-label="Loudness of part {at + 1}"
      value={row.part.loudness}
      on.change={shelf.change(it => it.set_loudness(at, value))}
    >
      for loudness in Loudness.all { <option value={loudness.name}>{loudness.label}</option> }
    </select>
    <IconButton label="Remove part {at + 1}" on.click={remove(event)}>
      <Icon name={icons.x}/>
    </IconButton>
    <PartThrow at={at} part={row.part}/>
  </li>
}

pub view PartsList(piece: Piece) {
  <ol class="parts" aria-label="Parts">
    for at, part in piece.parts key at {
      <li>
        "{at + 1} {identify(part.gait()).label} on {note_name(part.note)}, {part.loudness.name} "
        <PartThrow at={at} part={part}/>
      </li>
    }
  </ol>
}

// Showing the throw of a gait that's still missing would spoil the hunt, and so would aiming at it.
fn is_throw_shown(part: Part) -> Bool { notebook.collection.has(part.gait()) }

fn try_part(part: Part) {
  claim stage.try_part(part: part) called

  // A try saves nothing, so it changes no piece, and it makes no throw that would be recorded.
  claim never uses Storage
  claim Hunt.launch never called

  if is_throw_shown(part) { aim.set(part.throw) }
  stage.try_part(part)
}

view PartThrow(at: Size, part: Part) {
  // The button comes first, where a finger that misses it can't remove a part.
  <div class="trying">
    <button class="small" aria-label="Try part {at + 1}" on.click={try_part(part)}>"Try"</button>
    " "
    <small class="throw muted">
      if is_throw_shown(part) { {part.throw.label()} } else { <em>"not found yet"</em> }
    </small>
  </div>
}
