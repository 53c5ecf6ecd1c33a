# Notes

## Open questions
1. When a closing tag is given out, to tell words from tags, is a tag still open after its quotation
   has ended? As built it is, since the rule doesn't mention quotations. So `[highlight]` is a tag
   in `[quote][highlight]a[/quote][/highlight]`, but it's words in
   `[quote][highlight=red]a[/quote] [highlight]b[/highlight]`.
2. Should a run spare a file that I put into a marked OUT myself? As built the mark covers the whole
   folder, so a file in its posts/ that has a post's name is replaced.
3. Should a highlight that's like the page or a quotation leave that color for an address that has
   to fail? As built it doesn't, since that would make up a distinction.

## Rules that must always hold
1. Text that I could see meets the contrast that I asked for, or the report lists it as a failure.
2. Within a post, the same color on the same background always gets the same replacement.
3. My words, and all formatting but the colors, stay exactly as they were.
4. Every replacement comes from my theme, and is legible if any of the theme's colors could be. The
   exception is an illegible bare address or code, and other text that shares its colors. One
   replacement for both (rule 2) outranks legibility, and the failures are listed.
5. Colors that an author told apart can still be told apart by a reader, or the report says that
   they can't.
6. My original posts are never overwritten. A run never replaces or removes a file in an OUT that no
   run made.
7. A link's address and a quotation's author come out exactly as they went in.
8. A color that I pinned has my replacement in every post, unless it's hidden text or the report
   lists that pin for that post.
9. A pin never makes text miss a contrast that it would have met without pins.
10. All text is drawn in the same colors with `--drop-plain` as without it.
11. A run without `--drop-plain` drops no tag, and has no count of dropped tags.
12. Words in brackets come out exactly as they went in, and are legible or listed.
13. An address that fails makes no text of another color fail.

## Other rules
Reading a post:
- A tag that's never closed lasts to the end of its quotation, or else of the post. Tags may
  overlap, and a stray closing tag does nothing.
- In README.md's rule for words in brackets, anything but spaces after a name is another word.
  `[colour]` and `[color]` are one name, but a highlight's five names are five. Tags that are only
  shown, as in code, don't count, except that `[code here]`, `[plain text]`, `[img here]` and the
  like are paired among all later tags of their name.
- A quotation mark quotes a value only if its partner comes before `]`, a space, `;` or `,`. So
  `[quote='Tis [mod] Ann]` is unquoted and can hold pairs, and `[quote="Ann" date=[7]]` is text.
- Nothing is markup inside code, `[noparse]`, a picture or video, or a `[url]` with no value. If one
  of those is never closed, its tag is just text. A picture, a video or a `[url]` wasn't closed if
  another of its name opens first.
- A `[url]` or `[email]` whose value is empty or only spaces, quoted or not, has no value. Its text
  is then a bare address, whatever attributes follow. An attribute is a space, a name and `=`, so
  `[url t=1]` and `[url= t=1]` have no value, and `[url http://a?t=1]` and `[url faq]` have one.
- A color or highlight tag that opens and closes inside a bare address is listed by its value, on
  the line where it opens, unless it's in code, `[noparse]` or a picture there. A key, as in
  `?f[color]=red`, takes a closing tag only if no other tag is waiting for one.
- An unknown tag that holds only text is kept whole, so a new color tag goes around it.
- A color value that can't be read is left as it is, taken to have no effect, and reported.
- `[colour]` is `[color]`, and hex digits need no `#`. A translucent color is blended with its
  background, and gets an opaque replacement.
- Whitespace isn't a run. Nor is what the forum draws itself, such as bullets and "Ann wrote:".
- Unicode's spaces are its White_Space characters beyond ASCII, so a zero-width space isn't one.
  Inside a tag they aren't spaces.

Choosing colors, where no pin decides:
- Plain text and links keep the theme's colors where those are legible, and get a tag elsewhere.
- Code and a bare address always have the theme's colors, and so does other text in the post that
  had the same pair. If those aren't legible, all of them are failures.
- If no color of the palette is legible on a background, text gets the one with the most contrast.
  That includes text whose color is only like that of code or an address.
- If a bare address can't meet the contrast on any color, a highlight under it gets the one that
  gives it the most, among those on which the highlight's other text can be legible, or among all if
  there are none. That outranks text pins, distinctions and hue. Hidden text and text with the
  address's own colors aren't other text. A highlight like the page or a quotation still joins it.
- Backgrounds that a reader would confuse, such as #fff and #f8f8f8, aren't a distinction, in a post
  or in the palette. Highlights that were all alike are replaced as one, and one that was like the
  page or a quotation gets its color.
- Text in the color of its background, or one that looks like it, is hidden. It stays hidden, as a
  spoiler should, and the report lists it. Hidden code or a hidden address gets the theme's colors
  all the same, and so may come to show.
- Text colors that were all alike by README.md's limit, such as red and orangered, are replaced as
  one, even if the palette has room for both. One that's like a link's joins the post's links.
- Text that's nearly plain, such as #333 among black, is replaced as plain text is. If the post has
  both on one background and they weren't alike, that's reported as a lost distinction.
- A distinction is between two backgrounds, or between two text colors on one new background. For
  text, the page and its quotations count as one. The page and a quotation are backgrounds even if
  all of their text is highlighted. A highlight is one if text, a space or a tab is directly on it.
- Text colors are matched by hue for each background in turn, beginning with the page. If two come
  out alike, the one that loses least moves to a free color, which is a legible one that's like no
  other text there. The theme's own text and link colors never move. A third color doesn't move to
  make room, so a lost distinction doesn't prove that no arrangement could have kept it.
- A distinction outranks a hue, so a warning may turn green if the palette's red isn't legible.
- A theme is refused if its `text` and `link`, or its `background` and `quote`, were one color in
  the original and are now two, as that would break rule 2.

Pins:
- A pin covers its own color and those that are alike, but never the old page's exact `text` or
  `link` as text, or its `background` or `quote` as a highlight. A color's own pin wins, then the
  nearest, then the one for the lowest hex value. A translucent color counts as blended.
- Covered text gets the pin's color wherever that's legible. Elsewhere it's chosen as if it had no
  pin, so #333 joins plain text there. Hidden text stays hidden, and isn't held against a text pin.
- A covered highlight gets the pin's color, even if a text pin then gives way. If some text on it
  couldn't be legible, that pin gives way throughout the post. A hidden address counts as such text,
  since it comes to show.
- A highlight with no pin, or whose pin gave way, is chosen for legibility first, then for the text
  pins that can be followed on it, then for distinctions and hue. So it may merge with another
  background, which is reported.
- A highlight that's like the page or a quotation joins it when its pin gives way, unless no color
  is legible there (rule 13). Then it's chosen as other highlights are.
- A pinned color never moves. One that clashes with it moves to a free color if there is one, apart
  from the theme's own colors and the nearly plain text and page-like highlights that go with them.
- A pin that a post doesn't follow throughout gets one line, for the first text that lacks its
  color. For a highlight, spaces and hidden text count too.
- A tag that colors nothing follows its pin by the same rules, and is never reported. One inside a
  bare address isn't read, so no pin covers it (rule 7), and it's listed as unread.
- A post with no covered color comes out exactly as it does without pins.
- The pins' colors are strictly CSS, so hex digits need their `#`.

Listing colors:
- `--colors` counts saved posts, once for each original color and once for each of its replacements.
  It leaves out text that stays hidden, and a highlight that has only that or spaces on it.
- Colors are listed as blended, and look-alikes each have a line. The list isn't in the report.

Dropping plain tags:
- A color tag is dropped if its new value is exactly the theme's `text`, and no link or color tag
  that stays is open where it opens. One whose value can't be read is a color tag that stays.
- Its closing tag is the one that would have closed it. If the end of a quotation or of the post
  closes it, it has none.
- If dropping would join the text around some tags into a new tag, or lengthen one, the first of
  them stays, and so do the color tags inside that. A name that's text because it's never closed, as
  in `a[0]`, `[sic]` or `[Left Alt]`, isn't a new tag.
- If the post would still be read differently, as it can be after a stray quotation mark in a tag,
  or if words in brackets would get a closing tag, all of its tags stay. A tag that stays isn't
  counted or reported.

Files:
- A file with a zero byte, a link and a pipe are skipped and reported. Names that begin with a dot
  are passed over.
- A post that meets a bug while it's adapted, as when it doesn't read back as planned, isn't saved.
  It's reported as not adapted, and the other posts go on.
- OUT can't hold the posts, the theme or the pins, or be among the posts.
- In an OUT with no mark, a folder or a name that begins with a dot counts as something in posts/,
  and so does a link in place of posts/.
- A run replaces its own files in OUT and leaves any others, even an earlier run's. It removes the
  old report first and writes the new one last, so a run that stops partway leaves none.
