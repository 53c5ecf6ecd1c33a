// Reads one BBCode tag, whatever is around it.
import ./meaning { Meaning, meaning_of }

pub data Span { start: Size, end: Size }

pub data Tag {
  start: Size,
  name: Text,  // in lower case, and "color" for either spelling
  name_end: Size,
  meaning: Meaning,
  is_closing: Bool,
  // What follows the name, without its equals sign, quotation marks or outer spaces. If nothing
  // does, this is empty and comes just before the closing bracket.
  argument: Span,
  is_bare: Bool,  // nothing follows the name
  end: Size,
}

const name_bytes = ascii_set_where(c => c is 'a'..='z' | 'A'..='Z' | '0'..='9' | '*' | '_' | '-')
const attribute_bytes = ascii_set_where(c => name_bytes.has(c) or c == ' ')
const argument_stops = ascii_set("[]\n")
const value_starts = ascii_set("=[]\n")
const value_ends = ascii_set("] ;,")
const openings_with_pairs: List<Text> = ["url=", "email=", "quote="]

// Reads the tag that begins with the bracket at `start`, or returns none if that's just a bracket.
pub fn read_tag(post: [u8], start: Size) -> Tag? {
  claim if result is some(tag) and tag.is_bare { tag.argument.start == tag.argument.end }

  is_closing = post.get(start + 1) == '/'
  name_start = start + if is_closing { 2 } else { 1 }
  name_end = post.skip(name_start, name_bytes)
  if name_end == name_start { return none }

  bracket = match try post.get(name_end) {
    ']' => name_end
    '=' | ' ' if not is_closing => try closing_bracket(post, name_start, name_end)
    else => return none
  }

  name = read_name(post[name_start..name_end])
  Tag {
    start,
    meaning: meaning_of(name),
    name,
    name_end,
    is_closing,
    argument: unwrap_argument(post, min(name_end + 1, bracket), bracket),
    is_bare: bracket == name_end,
    end: bracket + 1,
  }
}

fn read_name(spelling: [u8]) -> Text {
  name = spelling.utf8_lossy().lower_ascii()
  if name == "colour" { "color" } else { name }
}

pub fn Tag.has_equals(self, post: [u8]) -> Bool { post[@name_end..@end].has('=') }

pub fn Tag.is_before_equals(self, post: [u8]) -> Bool { post.get(@end) == '=' }

// Whether this would be a key if it stood in an address, as the [color] in ?f[color]=red is.
pub fn Tag.is_like_key(self, post: [u8]) -> Bool {
  @argument.start == @argument.end and @is_before_equals(post)
}

// Whether the tag has a value that isn't empty. Attributes aren't one, so neither [url t=1] nor
// [url="" t=1] has.
pub fn Tag.has_value(self, post: [u8]) -> Bool {
  if @argument.start == @argument.end { return false }

  after_name = post[@name_end..@end]
  after_equals = after_name.strip_prefix("=") else after_name
  rest = after_equals.trim_start()
  is_attribute = rest.size < after_equals.size and begins_with_attribute(rest)
  not is_attribute and not begins_with_empty_quotes(rest)
}

fn begins_with_attribute(rest: [u8]) -> Bool {
  equals = rest.skip(0, attribute_bytes)
  equals > 0 and rest.get(equals) == '='
}

fn begins_with_empty_quotes(rest: [u8]) -> Bool {
  rest is [mark, ..]
    and mark is '"' | '\''
    and rest[1..].trim_start() is [partner, next, ..]
    and partner == mark
    and value_ends.has(next)
}

// An argument can hold brackets in its first value, between quotation marks, as in
// [quote="[mod] Ann"] or [quote name='[mod] Ann']. A stray mark quotes nothing. The unquoted value
// of a link or a quotation can hold pairs of them, as in [quote=[mod] Ann].
fn closing_bracket(post: [u8], name_start: Size, name_end: Size) -> Size? {
  quoted_end = quoted_value_end(post, name_end)
  if quoted_end is some(end) and next_bracket(post, end) is some(bracket) { return bracket }
  if next_bracket(post, name_end) is some(bracket) { return bracket }

  opening = post[name_start..name_end + 1]
  if not openings_with_pairs.any(each => opening.equals_no_case_ascii(each)) { return none }
  bracket = try next_unpaired_bracket(post, name_end)
  is_quoted = quoted_end is some(end) and end <= bracket
  if is_quoted { none } else { bracket }
}

fn quoted_value_end(post: [u8], name_end: Size) -> Size? {
  equals = name_end + (try post[name_end..].find_in(value_starts))
  mark = try post.get(equals + 1)
  if post[equals] != '=' or mark is not '"' | '\'' { return none }

  start = equals + 2
  last = start + (try post[start..].find_where(byte => byte == mark or byte == '\n'))
  if post[last] == mark and value_ends.has(try post.get(last + 1)) { last + 1 } else { none }
}

// Finds the next closing bracket, unless an opening one or the line's end comes first.
fn next_bracket(post: [u8], from: Size) -> Size? {
  stop = from + (try post[from..].find_in(argument_stops))
  if post[stop] == ']' { stop } else { none }
}

// Finds the line's next closing bracket that closes no pair. A pair holds no other bracket, so this
// gives up within the next tag that has pairs of its own, and a line of those takes linear time.
fn next_unpaired_bracket(post: [u8], from: Size) -> Size? {
  var at = from
  loop {
    stop = at + (try post[at..].find_in(argument_stops))
    if post[stop] == ']' { return stop }
    if post[stop] == '\n' or post.get(stop + 1) == '/' { return none }
    at = (try next_bracket(post, stop + 1)) + 1
  }
}

fn unwrap_argument(post: [u8], start: Size, end: Size) -> Span {
  span = trim(post, Span { start, end })
  is_quoted = span.end - span.start >= 2
    and post[span.start] is '"' | '\''
    and post[span.end - 1] == post[span.start]
  if is_quoted {
    trim(post, Span { start: span.start + 1, end: span.end - 1 })
  } else {
    span
  }
}

// Narrows a span to leave out the whitespace at its ends.
fn trim(post: [u8], span: Span) -> Span {
  start = span.end - post[span.start..span.end].trim_start().size
  Span { start, end: start + post[start..span.end].trim_end().size }
}
