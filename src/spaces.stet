// What counts as whitespace in a post's text.
import ./tag { Span }

// Only UTF-8 has spaces beyond ASCII's. In another encoding their bytes may be letters, so it's the
// whole post that decides.
pub type Encoding = utf8 | other

pub fn encoding_of(post: [u8]) -> Encoding {
  if post.utf8() is none { :other } else { :utf8 }
}

// The size in bytes of the whitespace character that begins at `at`, if one does.
fn Encoding.space_at(self, text: [u8], at: Int) -> Size? {
  byte = try text.get(at)
  if byte.is_space() { return 1 }
  if byte < 0x80 or self != :utf8 { return none }
  (char, size) = try text.decode_char(at)
  if char.is_space() { size } else { none }
}

// No whitespace character has more than three bytes.
fn Encoding.last_space(self, text: [u8]) -> Size? {
  for size in 1..=3 {
    if @space_at(text, text.size - size) == size { return size }
  }

  none
}

// Narrows a span of text to leave out the whitespace at its ends.
pub fn Encoding.trim(self, post: [u8], span: Span) -> Span {
  var start = span.start, end = span.end
  while @space_at(post[start..end], 0) is some(size) { start += size }
  while @last_space(post[start..end]) is some(size) { end -= size }
  Span { start, end }
}

pub fn Encoding.without_spaces(self, text: [u8]) -> List<u8> {
  var visible = List<u8>(), at = 0
  while at < text.size {
    if @space_at(text, at) is some(size) {
      at += size
    } else {
      visible.push(text[at])
      at += 1
    }
  }

  visible
}

// Whether some of this whitespace takes room on its line, and so shows its background.
pub fn takes_room(whitespace: [u8]) -> Bool {
  whitespace.any(byte => byte is ' ' | '\t' or byte >= 0x80)
}
