// A piece as the part of a link that follows the #, which a browser sends to no server.
import codec
import json
import ./pieces { Piece }

const prefix = "piece="

// Base64 survives being pasted, and doesn't show the throws at a glance.
pub fn fragment_of(piece: Piece) -> Text { prefix + codec.base64_url(json.encode(piece)) }

// Decoding tests a Piece's limits and its throws, and JSON that's cut short lacks its last brace.
pub fn piece_in(fragment: Str) -> Piece? {
  bytes = try codec.from_base64_exact(try fragment.strip_prefix(prefix), codec.base64_url_safe)
  json.try_decode<Piece>(try bytes.utf8())
}

// A link may have been cut anywhere, even in its prefix.
pub fn is_meant_as_piece(fragment: Str) -> Bool {
  fragment.starts_with(prefix) or (not fragment.is_empty() and prefix.starts_with(fragment))
}

pub proof fn pieces_read_back(piece: Piece) {
  claim if json.try_decode<Piece>(json.encode(piece)) returns saved {
    identical(saved, some(piece))
  }

  claim if piece_in(fragment_of(piece)) returns sent { identical(sent, some(piece)) }
}
