// What each tag's name means for color.

// The tags that change how their contents are colored.
pub type Element = color | highlight | link | quote

pub type Meaning = element(Element) | code | literal | media | formatting | unknown

pub table meaning_of(name: Str) -> Meaning {
  "color"                               => :element(:color)
  "highlight" or "bgcolor" or "backcolor" or "background" or "bg" => :element(:highlight)
  "url" or "email"                      => :element(:link)
  "quote"                               => :element(:quote)
  "code" or "php" or "html"             => :code
  "noparse" or "nobbc" or "plain"       => :literal
  "img" or "video" or "youtube" or "media" or "attach" or "attachment" => :media
  "b" or "i" or "u" or "s" or "sub" or "sup" or "size" or "font" => :formatting
  "left" or "center" or "right" or "indent" or "hr" or "br" => :formatting
  "list" or "*" or "ul" or "ol" or "li" => :formatting
  "table" or "tr" or "td" or "th"       => :formatting
  else                                  => :unknown
}

// Whether a tag of this meaning never has markup inside it.
pub fn Meaning.is_verbatim(self) -> Bool { self is :code | :literal | :media }
