// The theme's file, which gives the new colors and the old ones that they stand in for.
import json { Json }
import ./color { Color, Pair, rgb }
import ./likeness { Role }

// How a page draws what has no color of its own. The defaults are an old forum's.
pub data Look {
  text: Color = rgb(0x000000),
  background: Color = rgb(0xffffff),
  link: Color = rgb(0x0000ee),
  quote: Color = rgb(0xeeeeee),  // the background of quotations and code
}

Look is Json

// Whether this is exactly one of the two colors that the page itself has in this role.
pub fn Look.owns(self, role: Role, color: Color) -> Bool {
  match role {
    :text => color == @text or color == @link
    :highlight => color == @background or color == @quote
  }
}

pub data Theme {
  before: Look,
  after: Look,
  palette: List<Color>,  // every color that may be a replacement, beginning with those of `after`
}
  where palette.has(after.text)
    and palette.has(after.background)
    and palette.has(after.link)
    and palette.has(after.quote)

pub spec fn Theme.has_pair(self, pair: Pair) -> Bool {
  @palette.has(pair.text) and @palette.has(pair.background)
}

// Whether this is how the theme itself replaces plain text or a link.
pub fn Theme.is_own_text(self, original: Color, replacement: Color) -> Bool {
  (original == @before.text and replacement == @after.text)
    or (original == @before.link and replacement == @after.link)
}

// A reader compares the text in a quotation with that on the page, so the page stands for both.
pub fn Look.surface_of(self, background: Color) -> Color {
  if background == @quote { @background } else { background }
}

data ThemeFile {
  text: Color,
  background: Color,
  link: Color,
  quote: Color,
  palette: List<Color>,
  original: Look = Look {},
}

ThemeFile is Json

// With either of these, the theme itself would give one color two replacements.
pub type Conflict = links_split_from_text | quotes_split_from_page

pub Conflict is Shown {
  fn text(self) -> LogLine {
    match self {
      :links_split_from_text => "text and link are the same in the original, so they must stay so"
      :quotes_split_from_page => {
        "background and quote are the same in the original, so they must stay so"
      }
    }
  }
}

pub fn parse_theme(source: [u8]) -> Theme {
  file = json.decode_strict<ThemeFile>(source)
  after = Look { text: file.text, background: file.background, link: file.link, quote: file.quote }
  new_theme(file.original, after, file.palette)
}

pub fn new_theme(before: Look, after: Look, accents: [Color]) -> Theme {
  // The palette has the colors that the artist gave, and no others.
  claim if succeeds { result.before == before and result.after == after }
  claim if succeeds {
    every color: Color {
      result.palette.has(color)
        == (accents.has(color)
          or [after.text, after.background, after.link, after.quote].has(color))
    }
  }

  if before.text == before.link and after.text != after.link { fail Conflict.links_split_from_text }
  if before.background == before.quote and after.background != after.quote {
    fail Conflict.quotes_split_from_page
  }

  var palette = Set.of([after.text, after.background, after.link, after.quote])
  palette.extend(accents)
  Theme { before, after, palette: palette.keys() }
}
