// The form of a copy's name, such as page1_2027-01-05_140309_3fa9c2d1.pdf. That's its piece, and
// then its upload's tag: a stamp of the time, a short hash of the bytes, and the file's ending.
import codec
import ./file_names { ending_of, without_download_number, words }
import ./times

// A piece's name may have underscores too, so it's their number here that says where a copy's name
// divides.
pub type Tag = Text where it.bytes.count(byte => byte == '_') == 2

const hash_bytes = 4

pub fn tag_for(stamp: Str, digest: [u8; 32], file: Str) -> Tag {
  "{stamp}_{codec.hex(digest[..hash_bytes])}{ending_of(file)}"
}

// A tag without its ending, which leaves the stamp and the hash.
pub fn stem_of(tag: Str) -> Str { tag.cut('.').0 }

fn stamp_and_hash(tag: Str) -> (Str, Str?) { stem_of(tag).cut_last('_') }

pub fn stamp_of(tag: Str) -> Str { stamp_and_hash(tag).0 }

// Whether some upload could have been given this tag.
pub fn is_tag(text: Str) -> Bool {
  (stamp, some(hash)) = stamp_and_hash(text) else return false
  hash.size == 2 * hash_bytes
    and hash.bytes.all(byte => byte is '0'..='9' | 'a'..='f')
    and times.is_stamp(stamp)
    and text == stem_of(text) + ending_of(text)
}

pub spec fn joined(piece: Str, tag: Str) -> [u8] { piece.bytes + ['_'] + tag.bytes }

pub fn join(piece: Str, tag: Str) -> Text {
  claim result == joined(piece, tag)

  "{piece}_{tag}"
}

// Returns what stands in the tag's place, if the name begins like a copy of this piece.
pub fn after_piece(name: Str, piece: Str) -> Str? {
  claim if result is some(rest) { name == joined(piece, rest) }
  claim every rest: Text {
    if name == joined(piece, rest) { result == rest }
  }

  name.strip_prefix("{piece}_")
}

// Divides a name into one of these pieces and what stands in the tag's place.
pub fn split(name: Str, pieces: [Text]) -> (Str, Str)? {
  claim if result is some((piece, rest)) { pieces.has(piece) and name == joined(piece, rest) }

  for piece in pieces {
    if after_piece(name, piece) is some(rest) and rest.count("_") == 2 { return (piece, rest) }
  }

  none
}

// Whether a name still holds the piece, time and hash of the copy with this tag. It may mention the
// assignment's other pieces too, but "final draft" doesn't hold "draft" if it's one of them.
pub fn is_named_after(name: Str, piece: Str, tag: Str, pieces: [Text]) -> Bool {
  (time, some(hash)) = stamp_and_hash(tag) else return false
  if not name.contains(time) or not name.contains(hash) { return false }
  var rest = name.replace("_{stem_of(tag)}", stem_mark).replace(time, " / ").replace(hash, " / ")

  // Neither number at the end of "1_TIME_HASH (2).mp3" is a piece's.
  if pieces.any(one => rest.contains(one + stem_mark)) {
    rest = without_download_number(rest).trim_suffix(ending_of(rest))
  }

  others = pieces.filter(one => one != piece).flat_map(one => mentions(rest, one))
  mentions(rest, piece).any(own => {
    not others.any(other => other.start <= own.start and own.end <= other.end)
  })
}

// Takes the place of a copy's "_TIME_HASH". No file's name has it.
const stem_mark = "/"

data Mention { start: Int, end: Int }

// A piece is mentioned where it's joined to the time as in a copy's name, or is in whole words.
fn mentions(name: Str, piece: Str) -> List<Mention> {
  var found = List<Mention>()
  for start in 0..name.size {
    end = start + piece.size
    if name.slice(start, end) != piece { continue }
    (before, after) = (name[..start], name[end..])
    if after.starts_with(stem_mark) or words(before) + words(piece) + words(after) == words(name) {
      found.push(Mention { start, end })
    }
  }

  found
}

// A copy of one piece can't pass for a copy of another, whatever the pieces are called.
pub proof fn names_tell_copies_apart(piece_a: Str, a: Tag, piece_b: Str, b: Tag) {
  about joined(piece_a, a), joined(piece_b, b)
  claim (joined(piece_a, a) == joined(piece_b, b)) == (piece_a == piece_b and a == b)

  // Neither piece's name is shorter, so both names divide at the same place.
  if joined(piece_a, a) == joined(piece_b, b) {
    piece_is_no_shorter(piece_a, a, piece_b, b)
    piece_is_no_shorter(piece_b, b, piece_a, a)
  }
}

proof fn piece_is_no_shorter(piece_a: Str, a: Tag, piece_b: Str, b: Tag) {
  require joined(piece_a, a) == joined(piece_b, b)
  claim piece_a.size >= piece_b.size

  if piece_a.size < piece_b.size {
    // Then the tag a would have a third underscore.
    prove a.bytes == piece_b.bytes[piece_a.size + 1..] + ['_'] + b.bytes
  }
}
