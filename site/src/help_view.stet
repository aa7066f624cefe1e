// Explains the page.
import icons { Icon }
import widgets/dialog
import widgets/shortcuts
import ./buttons_view { IconButton }
import ./keys

pub view Help() {
  var is_open = false

  <IconButton label="How it works" on.click={@is_open = true}><Icon name={icons.info}/></IconButton>
  if @is_open {
    <dialog.Dialog class="help" aria-labelledby="help-title" on.close={@is_open = false}>
      <h2 id="help-title" tabindex="-1" autofocus>"How it works"</h2>
      <p>
        "The stair runs downhill like an escalator, and every tread is a springboard. "
        "A ball that lands short gets a little more kick than one that lands long, "
        "and sometimes that steers it into a rhythm."
      </p>
      <p>
        "A jump is the number of treads that one bounce climbs. "
        "When a list of jumps comes round eight times in a row, it’s a gait. "
        "Where the list starts doesn’t matter, so 2·3·2 is the same gait as 2·2·3."
      </p>
      <p>
        "Rare gaits hide between the common ones, and some need a particular ball. "
        "A handful tries your throw and those around it all at once."
      </p>
      <p>
        "Each tread sounds one note in eight octaves. "
        "As the highest fades away, a new one slips in underneath, so the scale never stops rising."
      </p>
      <p>
        "To compose, make a new piece, add parts from your gaits, and choose their bars in the grid. "
        "The arrow keys move there, and Space turns a bar on or off."
      </p>
      <shortcuts.Sheet commands={keys.commands}/>
      <footer><button type="button" on.click={@is_open = false}>"Close"</button></footer>
    </dialog.Dialog>
  }
}
