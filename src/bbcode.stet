// Cuts a post into pieces, and says what each means for color. A post is bytes and not text, since
// old posts come in many encodings, and all of the markup is ASCII.
import ./color { Tint, parse_tint }
import ./meaning { Element }
import ./pairing { Pairing, turn_of }
import ./spaces { Encoding, encoding_of, takes_room }
import ./tag { Span, Tag, read_tag }

pub type Kind =
  | words                // visible text, which a color tag can be put around
  | address              // the text of a link that's also its target, so no tag can go inside
  | code                 // the contents of a code block, where a tag would be shown as text
  | blank                // whitespace that takes room on its line, and so shows its background
  | color(Tint)          // the value in a color tag
  | highlight(Tint?)     // the value in a highlight tag, or the empty place for one
  | unreadable(Element)  // a value in either tag that isn't a color
  | key(Element)         // the empty value of either tag, if it's a key in an address that's split
  | open_link
  | open_quote
  | close(Element)
  | other  // other whitespace, and markup that has no effect on color

pub data Piece { kind: Kind, bytes: List<u8> }

pub fn join(pieces: [Piece]) -> List<u8> { pieces.flat_map(piece => piece.bytes) }

// The line on which each piece begins.
pub fn line_numbers(pieces: [Piece]) -> List<Int> {
  claim result.size == pieces.size

  var numbers = List<Int>(), line = 1
  for piece in pieces {
    numbers.push(line)
    line += piece.bytes.count(byte => byte == '\n')
  }

  numbers
}

// Color values are the only bytes that are ever replaced, so nothing else may be taken for one.
pub spec fn suits(kind: Kind, bytes: [u8]) -> Bool {
  match kind {
    :color(tint) | :highlight(some(tint)) => read_value(bytes) == tint
    :highlight(none) => bytes.is_empty()
    else => true
  }
}

fn read_value(bytes: [u8]) -> Tint? { parse_tint(bytes.utf8_lossy()) }

// A forum's own tag that holds only text counts as words.
pub fn split(post: [u8]) -> List<Piece> {
  // No byte is lost, added or moved.
  claim result.flat_map(piece => piece.bytes) == post

  // What's marked as a color value is a color, with nothing else in it.
  claim every piece in result { suits(piece.kind, piece.bytes) }

  split_as(:post, post)
}

// Like `split`, but a forum's own tag is markup even if it holds only text.
pub fn split_finely(post: [u8]) -> List<Piece> { split_as(:fine, post) }

// Cuts the text of a bare address as if it could have markup. An address ends at its first closing
// tag, so only an [email] nests in a [url], or the other way round.
pub fn split_address(address: [u8]) -> List<Piece> {
  split_as(:address, address).flat_map(piece => {
    if piece.kind == :address { split_address(piece.bytes) } else { List.filled(1, piece) }
  })
}

// Which of the three functions above is asking.
type Reading = post | fine | address

fn split_as(reading: Reading, post: [u8]) -> List<Piece> {
  claim result.flat_map(piece => piece.bytes) == post
  claim every piece in result { suits(piece.kind, piece.bytes) }

  var pieces = List<Piece>(), at: Size = 0
  cuts = scan(reading, post).cuts
  for index, cut in cuts {
    invariant at == start_of(cuts, index)
    invariant at <= post.size and pieces.flat_map(piece => piece.bytes) == post[..at]

    pieces.push(Piece { kind: cut.kind, bytes: post[at..cut.end] })
    at = cut.end
  }

  if at < post.size { pieces.push(Piece { kind: :other, bytes: post[at..] }) }
  pieces
}

// A piece, which begins where the one before it ends.
data Cut { kind: Kind, end: Size }

spec fn start_of(cuts: [Cut], index: Int) -> Int {
  if 0 < index <= cuts.size { cuts[index - 1].end } else { 0 }
}

spec fn suits_span(kind: Kind, post: [u8], start: Int, end: Int) -> Bool {
  if 0 <= start <= end <= post.size { suits(kind, post[start..end]) } else { true }
}

spec fn all_suit(cuts: [Cut], post: [u8]) -> Bool {
  every index, cut in cuts { suits_span(cut.kind, post, start_of(cuts, index), cut.end) }
}

type Scanner {
  reading: Reading,
  post: [u8],
  encoding: Encoding,
  // Where each name's last closing tag begins. This saves searching the rest of the post again for
  // each tag that's never closed.
  last_closings: Map<Text, Size>,
  words_in_brackets: Set<Size>,  // where each begins
  cuts: List<Cut> = [],
}
  claim all_suit(@cuts, @post)

pub const byte_order_mark = "\u{feff}"

// Only a scan shows which tags are markup, and so which of them are closed. If some turn out to be
// words, it's done again.
fn scan(reading: Reading, post: [u8]) -> Scanner {
  claim all_suit(result.cuts, post)

  (last_closings, words_in_brackets) = look_ahead(post)
  var scanner = Scanner {
    reading,
    post,
    encoding: encoding_of(post),
    last_closings,
    words_in_brackets,
  }

  // Verbatim tags were paired in `look_ahead`.
  var pairing = Pairing(post, is_in_address: reading == :address)
  scanner.cut_all(tag => if not tag.meaning.is_verbatim() { pairing.add(tag) })
  unclosed = pairing.unclosed_words()
  if not unclosed.is_empty() {
    scanner.words_in_brackets.add_all(unclosed)
    scanner.cuts.clear()
    scanner.cut_all(_ => {})
  }

  scanner
}

// Finds each name's last closing tag, and the words with a verbatim tag's name, such as
// [code here]. A scan has to know those beforehand, or it would take what follows them for code.
fn look_ahead(post: [u8]) -> (Map<Text, Size>, Set<Size>) {
  var closings = Map<Text, Size>(), pairing = Pairing(post)
  for start, byte in post {
    if byte != '[' { continue }
    tag = read_tag(post, start) else continue
    if tag.is_closing { closings[tag.name] = start }
    if tag.meaning.is_verbatim() { pairing.add(tag) }
  }

  (closings, pairing.unclosed_words())
}

// Cuts the whole post. `on_tag` is given each tag that's met on the way, in order, which leaves out
// prose and whatever is only shown, as in code.
fn Scanner.cut_all(edit self, on_tag: fn(Tag)) {
  var at: Size = 0
  if @post.starts_with(byte_order_mark) { @cut(:other, byte_order_mark.size) }
  while @post[at..].find('[') is some(distance) {
    start = at + distance
    at = start + 1
    tag = read_tag(@post, start) else continue
    if @words_in_brackets.has(start) or @is_prose(tag) { continue }
    on_tag(tag)
    match @take_tag(tag) {
      :nothing => {}
      :tag => at = tag.end
      :through(closing) => {
        on_tag(closing)
        at = closing.end
      }
    }
  }

  @cut_text(:words, @post.size)
}

// Every tag that would be markup if it stood among words, even if it's in code or in another tag.
pub fn find_possible_markup(post: [u8]) -> List<Span> {
  scanner = scan(:post, post)
  var spans = List<Span>()
  for start, byte in post {
    if byte != '[' or scanner.words_in_brackets.has(start) { continue }
    tag = read_tag(post, start) else continue
    needs_closing = match tag.meaning {
      :element(:link) => not tag.has_value(post)
      :element(_) | :formatting => false
      :code | :literal | :media | :unknown => true
    }

    if tag.is_closing or not needs_closing or scanner.has_later_closing(tag) {
      spans.push(Span { start, end: tag.end })
    }
  }

  spans
}

// How much of the post goes with a tag, and so isn't searched for more tags.
type Taken =
  | nothing  // it's just text
  | tag
  | through(Tag)  // its contents and this closing tag, too

// Whatever isn't cut here becomes part of the next words.
fn Scanner.take_tag(edit self, tag: Tag) -> Taken {
  proved require if tag.is_bare { tag.argument.start == tag.argument.end }

  if tag.is_closing {
    // Even a stray one is markup. As words, it could close a tag that we put around them.
    kind: Kind = if tag.meaning is :element(element) { :close(element) } else { :other }
    return @cut_tag(kind, tag)
  }

  match tag.meaning {
    :element(:color) => @cut_value(:color, tag)
    :element(:highlight) => @cut_value(:highlight, tag)
    :element(:link) if not tag.has_value(@post) => @cut_target(:address, tag)
    :element(:link) => @cut_tag(:open_link, tag)
    :element(:quote) => @cut_tag(:open_quote, tag)
    :code => @cut_verbatim(:code, tag)
    :media => @cut_target(:other, tag)
    :literal => if @next_closing(tag) is some(closing) { :through(closing) } else { :nothing }
    :formatting => @cut_tag(:other, tag)
    :unknown => @take_unknown(tag)
  }
}

// An unknown name that has a later closing tag is a forum's own tag. If it holds only text, that
// may be an id, so it stays whole among the words and no tag goes inside.
fn Scanner.take_unknown(edit self, tag: Tag) -> Taken {
  next = @find_tag(tag.end, each => not @is_prose(each))
    else panic("a later closing tag was found before")
  if @reading != :fine and next.is_closing and next.name == tag.name {
    :through(next)
  } else {
    @cut_tag(:other, tag)
  }
}

// An unknown name that has no later closing tag is prose, such as [sic].
fn Scanner.is_prose(self, tag: Tag) -> Bool {
  not tag.is_closing and tag.meaning == :unknown and not @has_later_closing(tag)
}

fn Scanner.cut_value(edit self, element: Element, tag: Tag) -> Taken {
  proved require if tag.is_bare { tag.argument.start == tag.argument.end }

  value = @post[tag.argument.start..tag.argument.end]
  kind: Kind = match read_value(value) {
    some(tint) => if element == :color { :color(tint) } else { :highlight(tint) }
    none if @reading == :address and tag.is_like_key(@post) => :key(element)
    none if element == :highlight and tag.is_bare => :highlight(none)
    none => :unreadable(element)
  }

  @cut_text(:words, tag.start)
  @cut(:other, tag.argument.start)
  @cut(kind, tag.argument.end)
  @cut(:other, tag.end)
  :tag
}

// Cuts an address or a picture. These don't nest, so one that's opened again was never closed.
fn Scanner.cut_target(edit self, kind: Kind, tag: Tag) -> Taken {
  proved require kind is not :color(_) | :highlight(_)

  turn = turn_of(tag, @post)
  next = @find_tag(tag.end, each => each.name == tag.name and not turn.makes_words_of(each, @post))
    else return :nothing

  // An address may have a key that looks like a tag, as in ?page[url]=1.
  is_reopened = not next.is_closing and not next.is_before_equals(@post)
  if is_reopened { :nothing } else { @cut_verbatim(kind, tag) }
}

// Cuts an element whose contents aren't markup. If it's never closed, its tag is just words.
fn Scanner.cut_verbatim(edit self, kind: Kind, tag: Tag) -> Taken {
  proved require kind is not :color(_) | :highlight(_)

  closing = @next_closing(tag) else return :nothing
  _ = @cut_tag(:other, tag)
  @cut_text(kind, closing.start)
  @cut(:other, closing.end)
  :through(closing)
}

// Cuts the words that come before a tag, and then the tag.
fn Scanner.cut_tag(edit self, kind: Kind, tag: Tag) -> Taken {
  proved require kind is not :color(_) | :highlight(_)

  @cut_text(:words, tag.start)
  @cut(kind, tag.end)
  :tag
}

// Cuts text apart from the whitespace around it, which shows no text color.
fn Scanner.cut_text(edit self, kind: Kind, end: Size) {
  proved require kind is not :color(_) | :highlight(_)

  start = @cuts.last()?.end else 0
  visible = @encoding.trim(@post, Span { start, end })
  if start < visible.start { @cut_whitespace(kind, start, visible.start) }
  if visible.start < visible.end { @cut(kind, visible.end) }
  if visible.end < end { @cut_whitespace(kind, visible.end, end) }
}

fn Scanner.cut_whitespace(edit self, beside: Kind, start: Size, end: Size) {
  is_blank = beside == :words and takes_room(@post[start..end])
  @cut(if is_blank { :blank } else { :other }, end)
}

fn Scanner.cut(edit self, kind: Kind, end: Size) {
  proved require suits_span(kind, @post, start_of(@cuts, @cuts.size), end)

  @cuts.push(Cut { kind, end })
}

// Whether a closing tag of this name comes later, though that may go to another tag.
fn Scanner.has_later_closing(self, tag: Tag) -> Bool {
  @last_closings.get(tag.name) is some(last) and last >= tag.end
}

fn Scanner.find_tag(self, from: Size, is_wanted: fn(Tag) -> Bool) -> Tag? {
  for at in from..@post.size {
    if @post[at] != '[' or @words_in_brackets.has(at) { continue }
    if read_tag(@post, at) is some(tag) and is_wanted(tag) { return tag }
  }

  none
}

fn Scanner.next_closing(self, tag: Tag) -> Tag? {
  if not @has_later_closing(tag) { return none }
  for at in tag.end..@post.size {
    if @closing_at(at, tag) is some(closing) { return closing }
  }

  panic("a later closing tag was found before")
}

fn Scanner.closing_at(self, start: Size, opening: Tag) -> Tag? {
  if not @post[start..].starts_with("[/") { return none }
  tag = try read_tag(@post, start)
  if tag.name == opening.name { tag } else { none }
}
