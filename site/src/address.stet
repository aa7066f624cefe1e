// The page's address, whose fragment may hold a piece.
import browser
import router
import ./links { fragment_of }
import ./pieces { Piece }

pub live fragment = router.fragment()
live without_fragment: Text = router.url.cut('#').0

pub fn link_to(piece: Piece) -> Text { "{window.origin}{@without_fragment}#{fragment_of(piece)}" }

pub fn drop_fragment() {
  router.replace(Href.on_this_site(@without_fragment) else "/")
}
