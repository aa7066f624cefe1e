// A piece as the part of a link that follows the #, which a browser sends to no server.
import codec
import json
import ./pieces { Piece, Written }

const prefix = "piece="

pub fn fragment_of(piece: Piece) -> Text { pack(piece.written()) }

pub fn piece_in(fragment: Str) -> Piece? { (try unpack(fragment)).playable() }

// Base64 survives being pasted, and doesn't show the throws at a glance.
fn pack(written: Written) -> Text { prefix + codec.base64_url(json.encode(written)) }

// JSON that's cut short lacks its last brace, so it's never read as a smaller piece.
fn unpack(fragment: Str) -> Written? {
  bytes = try codec.from_base64_exact(try fragment.strip_prefix(prefix), codec.base64_url_safe)
  json.try_decode<Written>(try bytes.utf8())
}

// A link may have been cut anywhere, even in its prefix.
pub fn is_meant_as_piece(fragment: Str) -> Bool {
  fragment.starts_with(prefix) or (not fragment.is_empty() and prefix.starts_with(fragment))
}

pub proof fn links_read_back(piece: Piece) {
  claim if piece_in(fragment_of(piece)) returns sent { identical(sent, some(piece)) }

  proof unpacks(piece.written())
}

proof fn unpacks(written: Written) {
  claim identical(unpack(pack(written)), some(written))

  proof maps_go_by_entries()

  // Each layer comes off as it went on: the prefix, base64, UTF-8 and JSON.
  text = json.encode(written)
  coded = codec.base64_url(text)
  proof codec.base64_round_trip(text, codec.base64_url_safe)
  prove pack(written).strip_prefix(prefix) == coded
  prove codec.from_base64_exact(coded, codec.base64_url_safe) is some(bytes) and bytes == text.bytes
  prove text.bytes.utf8() == text
  prove json.try_decode<Written>(text) is some(again)
    and again.parts.size == written.parts.size
    and every at in 0..written.parts.size {
      identical(again.parts[at].bars, written.parts[at].bars)
        and identical(again.parts[at], written.parts[at])
    }
}
