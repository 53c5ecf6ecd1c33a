// Cuts a post into pieces, and says what each means for color. A post is bytes and not text, since
// old posts come in many encodings, and all of the markup is ASCII.
import ./color { Tint, parse_tint }
import ./tag { Span, Tag, read_tag, trim }

// The tags that change how their contents are colored.
pub type Element = color | highlight | link | quote

pub type Kind =
  | words                // visible text, which a color tag can be put around
  | address              // the text of a link that's also its target, so no tag can go inside
  | code                 // the contents of a code block, where a tag would be shown as text
  | blank                // whitespace that takes room on its line, and so shows its background
  | color(Tint)          // the value in a color tag
  | highlight(Tint?)     // the value in a highlight tag, or the empty place for one
  | unreadable(Element)  // a value in either tag that isn't a color
  | open_link
  | open_quote
  | close(Element)
  | other  // other whitespace, and markup that has no effect on color

pub data Piece { kind: Kind, bytes: List<u8> }

pub fn join(pieces: [Piece]) -> List<u8> { pieces.flat_map(piece => piece.bytes) }

// The line on which each piece begins.
pub fn line_numbers(pieces: [Piece]) -> List<Int> {
  claim result.size == pieces.size

  var numbers = List<Int>(), line = 1
  for piece in pieces {
    numbers.push(line)
    line += piece.bytes.count(byte => byte == '\n')
  }

  numbers
}

// Color values are the only bytes that are ever replaced, so nothing else may be taken for one.
pub spec fn suits(kind: Kind, bytes: [u8]) -> Bool {
  match kind {
    :color(tint) | :highlight(some(tint)) => read_value(bytes) == tint
    :highlight(none) => bytes.is_empty()
    else => true
  }
}

fn read_value(bytes: [u8]) -> Tint? { parse_tint(bytes.utf8_lossy()) }

// A forum's own tag that holds only text counts as words, unless `keeps_own_tags_whole` is false.
pub fn split(post: [u8], keeps_own_tags_whole: Bool = true) -> List<Piece> {
  // No byte is lost, added or moved.
  claim result.flat_map(piece => piece.bytes) == post

  // What's marked as a color value is a color, with nothing else in it.
  claim every piece in result { suits(piece.kind, piece.bytes) }

  var pieces = List<Piece>(), at: Size = 0
  cuts = find_cuts(post, keeps_own_tags_whole)
  for index, cut in cuts {
    invariant at == start_of(cuts, index)
    invariant at <= post.size and pieces.flat_map(piece => piece.bytes) == post[..at]

    pieces.push(Piece { kind: cut.kind, bytes: post[at..cut.end] })
    at = cut.end
  }

  if at < post.size { pieces.push(Piece { kind: :other, bytes: post[at..] }) }
  pieces
}

type Meaning = element(Element) | code | literal | media | formatting | unknown

table meaning_of(name: Str) -> Meaning {
  "color" or "colour"                   => :element(:color)
  "highlight" or "bgcolor" or "backcolor" or "background" or "bg" => :element(:highlight)
  "url" or "email"                      => :element(:link)
  "quote"                               => :element(:quote)
  "code" or "php" or "html"             => :code
  "noparse" or "nobbc" or "plain"       => :literal
  "img" or "video" or "youtube" or "media" or "attach" or "attachment" => :media
  "b" or "i" or "u" or "s" or "sub" or "sup" or "size" or "font" => :formatting
  "left" or "center" or "right" or "indent" or "hr" or "br" => :formatting
  "list" or "*" or "ul" or "ol" or "li" => :formatting
  "table" or "tr" or "td" or "th"       => :formatting
  else                                  => :unknown
}

// A piece, which begins where the one before it ends.
data Cut { kind: Kind, end: Size }

spec fn start_of(cuts: [Cut], index: Int) -> Int {
  if 0 < index <= cuts.size { cuts[index - 1].end } else { 0 }
}

spec fn suits_span(kind: Kind, post: [u8], start: Int, end: Int) -> Bool {
  if 0 <= start <= end <= post.size { suits(kind, post[start..end]) } else { true }
}

spec fn all_suit(cuts: [Cut], post: [u8]) -> Bool {
  every index, cut in cuts { suits_span(cut.kind, post, start_of(cuts, index), cut.end) }
}

type Scanner {
  post: [u8],
  // Where each name's last closing tag begins. This saves searching the rest of the post again for
  // each tag that's never closed.
  last_closings: Map<Text, Size>,
  keeps_own_tags_whole: Bool = true,
  cuts: List<Cut> = [],
}
  claim all_suit(@cuts, @post)

pub const byte_order_mark = "\u{feff}"

fn find_cuts(post: [u8], keeps_own_tags_whole: Bool) -> List<Cut> {
  claim all_suit(result, post)

  var scanner = Scanner { post, last_closings: find_last_closings(post), keeps_own_tags_whole }
  var at: Size = 0
  if post.starts_with(byte_order_mark) { scanner.cut(:other, byte_order_mark.size) }
  while post[at..].find('[') is some(distance) {
    start = at + distance
    at = if read_tag(post, start) is some(tag) { scanner.take_tag(tag, start) } else { start + 1 }
  }

  scanner.cut_text(:words, post.size)
  scanner.cuts
}

fn find_last_closings(post: [u8]) -> Map<Text, Size> {
  var closings = Map<Text, Size>()
  for at, byte in post {
    if byte == '[' and read_tag(post, at) is some(tag) and tag.is_closing {
      closings[tag.name] = at
    }
  }

  closings
}

// Every tag that would be markup if it stood among words, even if it's in code or in another tag.
pub fn find_possible_markup(post: [u8]) -> List<Span> {
  scanner = Scanner { post, last_closings: find_last_closings(post) }
  var spans = List<Span>()
  for start, byte in post {
    if byte != '[' { continue }
    tag = read_tag(post, start) else continue
    needs_closing = match meaning_of(tag.name) {
      :element(:link) => not tag.has_value(post, start)
      :element(_) | :formatting => false
      :code | :literal | :media | :unknown => true
    }

    if tag.is_closing or not needs_closing or scanner.is_closed(tag) {
      spans.push(Span { start, end: tag.end })
    }
  }

  spans
}

// Returns where to look for the next tag. Whatever isn't cut here becomes part of the next words.
fn Scanner.take_tag(edit self, tag: Tag, start: Size) -> Size {
  proved require if tag.is_bare { tag.argument.start == tag.argument.end }

  meaning = meaning_of(tag.name)
  if tag.is_closing {
    // Even a stray one is markup. As words, it could close a tag that we put around them.
    kind: Kind = if meaning is :element(element) { :close(element) } else { :other }
    return @cut_markup(kind, start, tag.end)
  }

  match meaning {
    :element(:color) => @cut_value(:color, tag, start)
    :element(:highlight) => @cut_value(:highlight, tag, start)
    :element(:link) if not tag.has_value(@post, start) => @cut_target(:address, tag, start)
    :element(:link) => @cut_markup(:open_link, start, tag.end)
    :element(:quote) => @cut_markup(:open_quote, start, tag.end)
    :code => @cut_verbatim(:code, tag, start)
    :media => @cut_target(:other, tag, start)
    :literal => @next_closing(tag)?.end else start + 1
    :formatting => @cut_markup(:other, start, tag.end)
    :unknown => @take_unknown(tag, start)
  }
}

// An unknown name that's closed is a forum's own tag. If it holds only text, that may be an id, so
// it stays whole among the words and no tag goes inside.
fn Scanner.take_unknown(edit self, tag: Tag, start: Size) -> Size {
  if @is_prose(tag) { return start + 1 }
  next = @find_tag(tag.end, each => not @is_prose(each))
    else panic("a tag that's closed has a closing tag")
  if @keeps_own_tags_whole and next.is_closing and next.name == tag.name {
    next.end
  } else {
    @cut_markup(:other, start, tag.end)
  }
}

// A name that's unknown and never closed is prose, such as [sic].
fn Scanner.is_prose(self, tag: Tag) -> Bool {
  not tag.is_closing and meaning_of(tag.name) == :unknown and not @is_closed(tag)
}

fn Scanner.cut_value(edit self, element: Element, tag: Tag, start: Size) -> Size {
  proved require if tag.is_bare { tag.argument.start == tag.argument.end }

  value = @post[tag.argument.start..tag.argument.end]
  kind: Kind = match read_value(value) {
    some(tint) => if element == :color { :color(tint) } else { :highlight(tint) }
    none if element == :highlight and tag.is_bare => :highlight(none)
    none => :unreadable(element)
  }

  _ = @cut_markup(:other, start, tag.argument.start)
  @cut(kind, tag.argument.end)
  @cut(:other, tag.end)
  tag.end
}

// Cuts an address or a picture. These don't nest, so one that's opened again was never closed.
fn Scanner.cut_target(edit self, kind: Kind, tag: Tag, start: Size) -> Size {
  proved require kind is not :color(_) | :highlight(_)

  next = @find_tag(tag.end, each => each.name == tag.name) else return start + 1

  // An address may have a key that looks like a tag, as in ?page[url]=1.
  is_reopened = not next.is_closing and @post.get(next.end) != '='
  if is_reopened { start + 1 } else { @cut_verbatim(kind, tag, start) }
}

// Cuts an element whose contents aren't markup. If it's never closed, its tag is just words.
fn Scanner.cut_verbatim(edit self, kind: Kind, tag: Tag, start: Size) -> Size {
  proved require kind is not :color(_) | :highlight(_)

  closing = @next_closing(tag) else return start + 1
  _ = @cut_markup(:other, start, tag.end)
  @cut_text(kind, closing.start)
  @cut(:other, closing.end)
  closing.end
}

// Cuts the words that come before some markup, and then the markup. Returns its end.
fn Scanner.cut_markup(edit self, kind: Kind, start: Size, end: Size) -> Size {
  proved require kind is not :color(_) | :highlight(_)

  @cut_text(:words, start)
  @cut(kind, end)
  end
}

// Cuts text apart from the whitespace around it, which shows no text color.
fn Scanner.cut_text(edit self, kind: Kind, end: Size) {
  proved require kind is not :color(_) | :highlight(_)

  start = @cuts.last()?.end else 0
  visible = trim(@post, Span { start, end })
  if start < visible.start { @cut_whitespace(kind, start, visible.start) }
  if visible.start < visible.end { @cut(kind, visible.end) }
  if visible.end < end { @cut_whitespace(kind, visible.end, end) }
}

fn Scanner.cut_whitespace(edit self, beside: Kind, start: Size, end: Size) {
  is_blank = beside == :words and @post[start..end].any(byte => byte is ' ' | '\t')
  @cut(if is_blank { :blank } else { :other }, end)
}

fn Scanner.cut(edit self, kind: Kind, end: Size) {
  proved require suits_span(kind, @post, start_of(@cuts, @cuts.size), end)

  @cuts.push(Cut { kind, end })
}

fn Scanner.is_closed(self, tag: Tag) -> Bool {
  @last_closings.get(tag.name) is some(last) and last >= tag.end
}

fn Scanner.find_tag(self, from: Size, is_wanted: fn(Tag) -> Bool) -> Tag? {
  for at in from..@post.size {
    if @post[at] == '[' and read_tag(@post, at) is some(tag) and is_wanted(tag) { return tag }
  }

  none
}

fn Scanner.next_closing(self, tag: Tag) -> Span? {
  if not @is_closed(tag) { return none }
  for at in tag.end..@post.size {
    if @closing_at(at, tag) is some(closing) { return closing }
  }

  panic("a tag that's closed has a closing tag")
}

fn Scanner.closing_at(self, start: Size, opening: Tag) -> Span? {
  if not @post[start..].starts_with("[/") { return none }
  tag = try read_tag(@post, start)
  if tag.name == opening.name { Span { start, end: tag.end } } else { none }
}
