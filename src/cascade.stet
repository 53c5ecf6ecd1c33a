// Works out the colors that a post's text inherits from the tags around it.
import ./bbcode { Piece }
import ./color { Color, Pair, Tint, rgb }
import ./meaning { Element }
import ./theme { Look }

// A stretch of text between two tags, as a reader sees it.
pub data Run {
  piece: Size,
  pair: Pair,
  color_tag: Size?,  // the value's piece, if a color tag gives this run its text color
  is_locked: Bool,   // the theme sets its text color, and no tag can change that
}

// The value in a color or highlight tag, with the colors that apply just inside that tag.
pub data Value { piece: Size, pair: Pair }

pub data Rendering {
  runs: List<Run>,
  values: List<Value>,
  // The background of each blank and quotation, which shows even if no text is on it.
  bare_grounds: List<Color>,
}

const bare_highlight = Tint { color: rgb(0xffff00) }

pub fn render(pieces: [Piece], look: Look) -> Rendering {
  // The runs are all of the post's text, and only code and addresses are out of a tag's reach.
  claim result.runs.map(run => Int(run.piece))
    == range_list(0, pieces.size).filter(at => pieces[at].kind is :words | :address | :code)
  claim every run in result.runs {
    run.piece < pieces.size and run.is_locked == (pieces[run.piece].kind is :address | :code)
  }

  claim result.bare_grounds.size == pieces.count(piece => piece.kind is :blank | :open_quote)

  var open = OpenTags { look }, runs = List<Run>(), values = List<Value>()
  var bare_grounds = List<Color>()
  for at, piece in pieces {
    match piece.kind {
      :words => {
        runs.push(Run {
          piece: at,
          pair: open.pair(),
          color_tag: open.color_tag(),
          is_locked: false,
        })
      }
      :address => runs.push(locked_run(at, look.link, open.background()))
      :code => runs.push(locked_run(at, look.text, look.quote))
      :blank => bare_grounds.push(open.background())
      :color(tint) => {
        open.push(:color, at, tint)
        values.push(Value { piece: at, pair: open.pair() })
      }
      :highlight(tint) => {
        open.push(:highlight, at, Tint {
          color: (tint else bare_highlight).over(open.background()),
        })

        values.push(Value { piece: at, pair: open.pair() })
      }
      :unreadable(element) | :key(element) => open.push_without_effect(element, at)
      :open_link => open.push(:link, at, Tint { color: look.link })
      :open_quote => {
        open.push(:quote, at, Tint { color: look.quote })
        bare_grounds.push(look.quote)
      }
      :close(element) => open.close(element)
      :other => {}
    }
  }

  Rendering { runs, values, bare_grounds }
}

fn locked_run(piece: Size, text: Color, background: Color) -> Run {
  Run { piece, pair: Pair { text, background }, color_tag: none, is_locked: true }
}

// A color tag, whether or not its value can be read. It's known by the piece that has its value.
pub data ColorTag {
  value: Size,
  outer: Size?,  // the innermost color tag that's open where this one opens
  is_in_link: Bool,
  closing: Size? = none,
}

// The pieces on either side of a value are the rest of its opening tag.
pub spec fn ColorTag.covers(self, at: Int) -> Bool {
  @value - 1 <= at <= @value + 1 or (@closing is some(closing) and closing == at)
}

pub spec fn ColorTag.is_in(self, pieces: [Piece]) -> Bool {
  if @closing is some(closing) { pieces.get(closing)?.kind == :close(:color) } else { true }
}

pub fn ColorTag.pieces(self) -> List<Size> {
  claim every at: Size { result.has(at) == @covers(at) }

  var pieces: List<Size> = [@value - 1, @value, @value + 1]
  if @closing is some(closing) { pieces.push(closing) }
  pieces
}

// The tags come in the order that they open in.
pub fn find_color_tags(pieces: [Piece]) -> List<ColorTag> {
  claim every tag in result { tag.is_in(pieces) }

  var open = OpenTags { look: Look {} }, tags = Map<Size, ColorTag>()
  for at, piece in pieces {
    match piece.kind {
      :color(_) | :unreadable(:color) => {
        is_in_link = open.last(:link) is not none
        tags[at] = ColorTag { value: at, outer: open.last(:color), is_in_link }
        open.push_without_effect(:color, at)
      }
      :open_link => open.push_without_effect(:link, at)
      :open_quote => open.push_without_effect(:quote, at)
      :close(element) => {
        if element == :color and open.last(:color) is some(value) { tags[value].closing = at }
        open.close(element)
      }
      else => {}
    }
  }

  tags.values()
}

// A color, and the piece that set it.
data Paint { piece: Size, tint: Tint }

// `paint` is what an element of this kind gives its contents while this tag is the innermost.
data OpenTag { piece: Size, paint: Paint? }

// Each element has its own stack, since old posts often close their tags out of order.
type OpenTags {
  look: Look,
  stacks: List<List<OpenTag>> = List.filled(Element.all.size, List<OpenTag>()),
}

fn OpenTags.push(edit self, element: Element, piece: Size, tint: Tint) {
  @stacks[Int(element)].push(OpenTag { piece, paint: Paint { piece, tint } })
}

// Like a browser, we ignore a value that isn't a color. Its tag still takes a closing tag.
fn OpenTags.push_without_effect(edit self, element: Element, piece: Size) {
  paint = @paint_of(element)
  @stacks[Int(element)].push(OpenTag { piece, paint })
}

// A quotation is a block, so its end also closes whatever was left open inside it.
fn OpenTags.close(edit self, element: Element) {
  closed = @stacks[Int(element)].pop() else return
  if element != :quote { return }
  for edit stack in @stacks {
    while stack.last() is some(tag) and tag.piece > closed.piece { _ = stack.pop() }
  }
}

fn OpenTags.last(self, element: Element) -> Size? { @stacks[Int(element)].last()?.piece }

fn OpenTags.paint_of(self, element: Element) -> Paint? { (try @stacks[Int(element)].last()).paint }

fn OpenTags.innermost(self, first: Element, second: Element) -> Paint? {
  match (@paint_of(first), @paint_of(second)) {
    (some(a), some(b)) => if a.piece > b.piece { a } else { b }
    (a, b) => a else b
  }
}

fn OpenTags.background(self) -> Color {
  @innermost(:highlight, :quote)?.tint.color else @look.background
}

fn OpenTags.pair(self) -> Pair {
  background = @background()
  paint = @innermost(:color, :link) else return Pair { text: @look.text, background }
  Pair { text: paint.tint.over(background), background }
}

fn OpenTags.color_tag(self) -> Size? {
  paint = try @paint_of(:color)
  if @innermost(:color, :link) == paint { paint.piece } else { none }
}
