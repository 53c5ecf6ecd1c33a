# Notes

## Rules that must always hold
1. Text that I could see meets the contrast that I asked for, or the report lists it as a failure.
   That includes words in brackets.
2. Within a post, the same color on the same background always gets the same replacement.
3. My words, and all formatting but the colors, stay exactly as they were. That includes words in
   brackets, a link's address and a quotation's author.
4. Every replacement comes from my theme, and is legible if any of the theme's colors could be. The
   exception is an illegible bare address or code, and other text in the post that had the same
   colors, since rule 2 outranks legibility. An address that fails makes no text of another color
   fail.
5. Colors that an author told apart can still be told apart by a reader, or the report says that
   they can't.
6. My original posts are never overwritten. A run never replaces or removes a file in an OUT that no
   run made.
7. A color that I pinned has my replacement in every post, unless it's hidden text or the report
   lists that pin for that post.
8. A pin never makes text miss a contrast that it would have met without pins.
9. All text is drawn in the same colors with `--drop-plain` as without it.

## Other rules
These are the ones that neither SPEC.md nor README.md gives.

Reading a post:
- A tag that's never closed lasts to the end of its quotation, or else of the post. Tags may
  overlap, and a stray closing tag does nothing.
- Nothing is markup inside code, `[noparse]`, a picture or video, or a `[url]` with no value. If one
  of those is never closed, its tag is just text. A picture, a video or a `[url]` wasn't closed if
  another of its name opens first.
- An unknown tag that holds only text is kept whole, so a new color tag goes around it.
- A quotation mark quotes a value only if its partner comes before `]`, a space, `;` or `,`. So
  `[quote='Tis [mod] Ann]` is unquoted and can hold pairs, and `[quote="Ann" date=[7]]` is text.
- A `[url]` or `[email]` has no value if its value is empty or only spaces, quoted or not. An
  attribute is a space, a name and `=`, so `[url t=1]` and `[url= t=1]` have no value, and
  `[url http://a?t=1]` and `[url faq]` have one.
- A color or highlight tag inside a bare address is listed by its value, on the line where it opens,
  unless it's in code, `[noparse]` or a picture there. A key, as in `?f[color]=red`, takes a closing
  tag only if no other tag is waiting for one.
- A color value that can't be read is left as it is, and taken to have no effect.
- `[colour]` is `[color]`, and hex digits need no `#`. A translucent color counts everywhere as it
  looks when it's blended with its background, and gets an opaque replacement.
- Whitespace isn't visible text. Unicode's spaces are its White_Space characters beyond ASCII, so a
  zero-width space isn't one. Inside a tag they aren't spaces.

Telling words in brackets from tags:
- Anything but spaces after a name is another word. A highlight's five names are five names.
- A tag can still be given a closing tag after its quotation has ended. So `[highlight]` is a tag in
  `[quote][highlight]a[/quote][/highlight]`, but it's words in
  `[quote][highlight=red]a[/quote] [highlight]b[/highlight]`.
- Tags that are only shown, as in code, don't count, except that `[code here]`, `[plain text]`,
  `[img here]` and the like are paired among all later tags of their name.

Choosing colors, where no pin decides:
- Plain text and links keep the theme's colors where those are legible, and get a tag elsewhere.
  Code and a bare address have them always, even if they were hidden, and so may come to show.
- If no color of the palette is legible on a background, text gets the one with the most contrast.
  That includes text whose color is only like that of code or an address.
- Text in the color of its background, or one that looks like it, is hidden. It stays hidden, as a
  spoiler should.
- Colors that were all alike, such as red and orangered, are replaced as one, even if the palette
  has room for both. A text color that's like a link's joins the post's links.
- A highlight that's like the page or a quotation gets that color. It does so even under an address
  that has to fail, since another color would make up a distinction.
- Text that's nearly plain, such as #333 among black, is replaced as plain text is. If the post has
  both on one background and they weren't alike, that's reported as a lost distinction.
- A distinction is between two backgrounds, or between two text colors on one new background. The
  page and a quotation are backgrounds even if all of their text is highlighted. A highlight is one
  if text, a space or a tab is directly on it.
- Text colors are matched by hue for each background in turn, beginning with the page. If two come
  out alike, the one that loses least moves to a free color, which is a legible one that's like no
  other text there. So a warning may turn green. The theme's own text and link colors never move. A
  third color doesn't move to make room, so a lost distinction doesn't prove that no arrangement
  could have kept it.
- A theme is refused if its `text` and `link`, or its `background` and `quote`, were one color in
  the original and are now two, as that would break rule 2.

Pins:
- Of the pins that could cover a color, its own wins, then the nearest, then the one for the lowest
  hex value.
- Where its pin isn't legible, text is chosen as if it had none, so #333 joins plain text there.
- A covered highlight gets the pin's color, even if a text pin then gives way. Hidden text doesn't
  make a highlight's pin give way, unless it's an address, which comes to show.
- A highlight with no pin, or whose pin gave way, is chosen for legibility first, then for the text
  pins that can be followed on it, then for distinctions and hue. So it may merge with another
  background.
- When its pin gives way, a highlight that's like the page or a quotation joins it only if some
  color is legible there (rule 4). Otherwise it's chosen as other highlights are.
- A pinned color never moves. One that clashes with it moves to a free color if there is one, apart
  from the theme's own colors and the nearly plain text and page-like highlights that go with them.
- A pin that a post doesn't follow throughout gets one line, for the first text that lacks its
  color. Spaces and hidden text count for a highlight's pin, and not for a text pin.
- A tag that colors nothing follows its pin by the same rules, and is never reported. No pin covers
  one inside a bare address (rule 3).
- The pins' colors are strictly CSS, so hex digits need their `#`.

Listing colors:
- `--colors` counts a post once for each original color, and once for each of its replacements.
  Look-alikes each have a line. The list isn't in the report.

Dropping plain tags:
- A tag whose value can't be read counts as a color tag that stays.
- A dropped tag's closing tag is the one that would have closed it. If the end of a quotation or of
  the post closes it, it has none.
- Where dropping several tags would make a new tag or lengthen one, the first of them stays, and so
  do the color tags inside that. A name that's text because it's never closed, as in `a[0]`, `[sic]`
  or `[Left Alt]`, isn't a new tag.
- If the post would still be read differently, as it can be after a stray quotation mark in a tag,
  or if words in brackets would get a closing tag, all of its tags stay.

Files:
- A file with a zero byte, a link and a pipe are skipped and reported.
- In an OUT with no mark, a folder or a name that begins with a dot counts as something in posts/,
  and so does a link in place of posts/.
- A run removes the old report first and writes the new one last, so one that stops partway leaves
  none. It removes nothing else, not even an earlier run's posts.
