// The controls for editing one piece. Each edit is saved as it's made.
import widgets/dialog
import ./copy_link_view { CopyLinkButton }
import ./drafts { Draft }
import ./grid_view { PieceGrid }
import ./parts_view { PartsEditor }
import ./pieces { Bar, Name, longest_name, most_bars }
import ./shelf
import ./stage

action ask_to_delete(id: Text, name: Text) {
  skip if running

  if await dialog.confirm("Delete “{name}”?", accept: "Delete", is_destructive: true) {
    stage.stop_piece(:shelf(id))
    shelf.delete(id)
    Window.focus("pieces-title")
  }
}

pub view Editor(id: Str, draft: Draft) {
  piece = draft.piece()

  <div class="fields">
    <NameField name={piece.name} on.rename={shelf.change(it => it.rename(value))}/>
    <LengthField last_bar={piece.last_bar} on.resize={shelf.change(it => it.resize(value))}/>
  </div>
  <PieceGrid
    id="own-grid"
    piece={piece}
    current={stage.bar_of(:shelf(id))}
    on.toggle={shelf.change(it => it.toggle(value.0, value.1))}
  />
  <PartsEditor draft={draft}/>
  <footer>
    <CopyLinkButton piece={piece}/>
    <button class="ghost small muted" on.click={ask_to_delete(id, piece.name)}>"Delete…"</button>
  </footer>
}

// What's typed is only passed on while it's a name, and leaving the field shows the name again.
view NameField(name: Str, on.rename: Name) {
  var refused: Text? = none

  fn hear(typed: Str) {
    @refused = none
    if Name.of(typed) is some(valid) { on.rename(valid) } else { @refused = typed }
  }

  <label>
    "Name"
    <input
      id="piece-name"
      aria-label="Name"
      aria-describedby="name-limit"
      autocomplete="off"
      aria-invalid={@refused is not none}
      value={@refused else name}
      on.input={hear(value)}
      on.blur={@refused = none}
    />
    <small id="name-limit" class.danger={@refused is not none}>
      "1 to {longest_name} characters"
    </small>
  </label>
}

// This waits for the whole number, or typing 16 would first cut the piece to one bar.
view LengthField(last_bar: Bar, on.resize: Bar) {
  var typed: Text? = none
  live bar: Bar? = if @typed?.to_int() is some(number) { Bar.of(number) } else { none }
  live is_refused = @typed is not none and @bar is none

  fn finish() {
    on.resize(@bar else return)
    @typed = none
  }

  <label>
    "Bars"
    <input
      type="number"
      min="1"
      max={most_bars}
      aria-label="Bars"
      aria-invalid={@is_refused}
      value={@typed else "{last_bar}"}
      on.input={@typed = value}
      on.change={finish()}
      on.blur={@typed = none}
    />
    <small class.danger={@is_refused}>"1 to {most_bars}"</small>
  </label>
}
