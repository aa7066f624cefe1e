// Sending a piece by a link.
import icons { Icon }
import widgets/dialog
import widgets/toasts
import ./address
import ./pieces { Piece }

pub view CopyLinkButton(piece: Piece) {
  var uncopied: Text? = none

  action copy_link() {
    skip if running

    link = address.link_to(piece)
    if await Clipboard.write(link) {
      toasts.show("Link copied", kind: :success)
    } else {
      @uncopied = link
    }
  }

  <button class="small" on.click={copy_link()}><Icon name={icons.link}/>"Copy link"</button>
  if @uncopied is some(link) {
    <dialog.Dialog aria-label="Copy the link" on.close={@uncopied = none}>
      <p>"This browser wouldn’t copy the link, so copy it from here."</p>
      <input aria-label="Link" readonly value={link}/>
      <footer><button type="button" on.click={@uncopied = none}>"Close"</button></footer>
    </dialog.Dialog>
  }
}
