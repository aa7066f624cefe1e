// A piece's grid, with a row for each part and a column for each bar.
import extra/data_table/cells { Cell }
import ./guide { identify }
import ./pieces { Bar, Piece }
import ./tones { note_name }

// In pixels, as grid_view.css has it.
const column_width = 40

// The Tab key stops at one cell, and the arrows move among them.
pub view PieceGrid(
  id: HtmlName,
  piece: Piece,
  current: Bar?,
  is_editable: Bool = true,
  on.toggle: (Size, Bar),
) {
  var focused = Cell { line: 0, column: 0 }
  live corner = Cell { line: max(piece.parts.size - 1, 0), column: piece.last_bar - 1 }
  live cursor = Cell {
    line: min(@focused.line, @corner.line),
    column: min(@focused.column, @corner.column),
  }

  fn press(event: KeyEvent) {
    move = cells.move_for(event.key, event.ctrl or event.meta, false) else return
    event.prevent_default()
    @focused = @cursor.after(move, @corner, piece.parts.size)
    Window.focus("{id}-{@focused.line}-{@focused.column}")
  }

  task follow_current_bar {
    restart on current

    // It doesn't move the cells from under someone who's editing them.
    if current is some(bar) and Window.find("#{id}:hover, #{id} :focus", "id").is_empty() {
      Window.scroll(id, max(bar - 3, 0) * column_width, 0)
    }
  }

  <div id={id} class="score" tabindex={if is_editable { -1 } else { 0 }}>
    <table role={if is_editable { "grid" }} aria-label="Parts and bars" on.keydown={press(event)}>
      <thead>
        <tr>
          <th scope="col">"Bar"</th>
          for bar in 1..=piece.last_bar {
            <th scope="col" aria-current={bar == current}>"{bar}"</th>
          }
        </tr>
      </thead>
      <tbody>
        for at, part in piece.parts key at {
          species = identify(part.gait())
          <tr class="gait {part.loudness.name}" style.--gait-hue={species.hue()}>
            <th scope="row">"{at + 1} {species.label} " <small>{note_name(part.note)}</small></th>
            for bar in 1..=piece.last_bar {
              cell = Cell { line: at, column: bar - 1 }
              plays = part.bars.has(bar)
              <td class.current={bar == current}>
                if is_editable {
                  <button
                    id="{id}-{cell.line}-{cell.column}"
                    class="plain cell"
                    class.plays={plays}
                    aria-label="Part {at + 1}, bar {bar}"
                    aria-pressed={plays}
                    tabindex={if cell == @cursor { 0 } else { -1 }}
                    on.focus={@focused = cell}
                    on.click={on.toggle((at, bar))}
                  ></button>
                } else {
                  verb = if plays { "plays" } else { "rests" }
                  <span
                    class="cell"
                    class.plays={plays}
                    role="img"
                    aria-label="Part {at + 1} {verb} in bar {bar}"
                  ></span>
                }
              </td>
            }
          </tr>
        }
      </tbody>
    </table>
  </div>
}
