# Notes

## Open questions
- **What markup are the posts in?** SPEC.md speaks of color tags, highlights, links and quotations,
  and names no format. We read BBCode, the usual markup of old forums.
- **Should text that its author hid stay hidden?** Text in the color of its own background is the
  old way to hide a spoiler. We take it not to be a visible run: it stays hidden, and the report
  lists it.
- **May color tags be added?** One tag can reach across backgrounds that no single color suits, and
  plain text on a highlight has no tag at all. We count a new `[color]` pair as a change of color,
  and not of "other formatting".
- **Which comes first, a hue or a distinction?** Legibility comes first, then distinctions, then
  hues. So a post's second red may turn orange, if the palette has only one red.

## Rules that must always hold
1. Text that I could see meets the contrast that I asked for, or the report lists it as a failure.
2. Within a post, the same color on the same background always gets the same replacement.
3. My words, and all formatting but the colors, stay exactly as they were.
4. Every replacement comes from my theme, and is legible if any of the theme's colors could be.
5. Colors that an author told apart stay apart, or the report says that they didn't.
6. My original posts are never overwritten.
