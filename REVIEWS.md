# Reviews
Bugs 1 to 4 have been fixed, and so has what questions 1, 2, 10, 12 and 13 describe. The owner
settled the other questions as built. Bug 5 stays, and README.md gives it as a limit.

## 2027-01-09, at 2715bf1
Three bugs were found. None loses data, and none is in `--drop-plain`. The theme is
example/theme.json unless another is given.

**Tried,** all through the built program:
- About 80 posts by hand, with overlapping and unclosed tags, prose that looks like markup, and
  words that join when a tag is dropped.
- 120,000 drawn posts against a separate reader, on four dark themes and on random ones, at ratios
  from 3 to 10. Each was run plain, with pins, and with pins and `--drop-plain`. No failure or lost
  text distinction went unlisted, no post was refused, and just the ticket's tags were dropped.
- Odd file names, misshapen pins, a piped post, two runs into one OUT at once, a killed run, and
  posts that were removed or replaced during a run.
- 20,000 posts (5 s), and single posts of up to 20,000 colors on a palette of 240 (6 s at most).

### Bugs, worst first
**1. Blue words on a highlight are made illegible by a bare address beside them.** With these colors
of Solarized, at the default contrast:

    {"text": "#839496", "background": "#002b36", "link": "#268bd2", "quote": "#073642",
     "palette": ["#fdf6e3", "#d33682"]}

    [highlight=pink][color=blue]Download:[/color] [url]http://a[/url][/highlight]

- Right: only the address fails. Without it, the words get #002b36 on #fdf6e3, which is 13.91:1.
  NOTES.md says that a highlight is chosen for legibility first. Rule 4's exception doesn't apply,
  since blue (#0000ff) isn't the address's color (#0000ee).
- Seen: the highlight becomes #d33682 and the words #268bd2, which is 1.23:1. Both failures are
  listed. The whole of Solarized does the same, and so does the example theme with a yellow
  highlight at `--contrast 10`.

**2. A no-break space counts as visible text.** Pasted text is full of them. Below, `_` is U+00A0,
in UTF-8 or, for the first post, also in Latin-1.

    [color=red]Warning[/color][color=darkred]_[/color] text
    Plain[color=#333]_[/color]text
    [quote][color=red]_[/color][/quote]a

- Right: what an ordinary space gives, since NOTES.md says "Whitespace isn't a run". The warning is
  #ff8a85, the second post loses no distinction, and the third passes at `--contrast 12`.
- Seen: the space takes the palette's only red, so the warning turns orange (#ffb86c), with nothing
  listed as lost. The second post is listed for losing "#000000, #333333". The third has a contrast
  failure for `" "`, and exit code 1. U+3000 takes the red too.

**3. Where nothing is legible, blue words beside a bare address don't get the most contrast.** With
`--contrast 12`:

    [quote][color=blue]See[/color] [url]http://a[/url][/quote]

- Right: "See" is #e6e6ea, at 10.53:1, as it is without the address. NOTES.md says "If no color of
  the palette is legible on a background, text gets the one with the most contrast."
- Seen: it's #7cc4ff, at 6.98:1. It's listed as a failure either way.

### For the owner to decide
Each of these follows README.md or NOTES.md, and could still hurt. The exit code is 0, and the report
gives no warning, unless that's said.

1. **Should a highlight tag with no value and no closing tag be words?** A post that shows a settings
   file outside `[code]`, such as `[Background]` and then `Color=30,31,38`, comes out with
   `[Background=#544a12]`. The rest of the post is taken to be highlighted. If it has red text too,
   its plain words get `[color=#1e1f26]`, which is the page's own color. They'd vanish on a forum
   that doesn't take that line for a tag. `[bg] Bulgarian` is rewritten too.
2. **Should a run refuse an OUT that it didn't make?** After `recolor site/posts dark`, the reversed
   `recolor dark/posts site` overwrites the originals in site/posts. Rule 6 only guards the posts of
   the same run.
3. **Should what the forum draws itself be kept legible?**
   `[color=red][quote=Ann][highlight]Stop[/highlight][/quote][/color]` gets `[color=#5c2326]`. If
   "Ann wrote:" inherits that, it's 1.08:1. A list's numbers go the same way, at 1.35:1.
4. **Does the forum turn a plain `http://…` into a link?** It's read as words. In
   `[color=red]a [highlight]b http://a.b/c[/highlight][/color]` it lands on #f1e479, where the link
   color is 1.43:1.
5. **Does the forum have other tags that color text, or that show it as code?** `[font color=navy]`
   keeps its navy, which is 1.03:1 on the page. Color tags are put inside `[icode]a[i]=1[/icode]`
   when it needs a color, and one that's shown in `[icode]` gets a new value.
6. **Does it write `[quote author=[mod] Ann]`?** That's read as text, so with Dracula's colors red
   inside it is drawn at 2.91:1. A color tag also goes around the opening tag of
   `[url=/?a[b[c]]=1]this[/url]`, and closes inside the link.
7. **Should `--drop-plain` keep the tag of hidden text?**
   `[highlight=black][color=black]Alt+F2[/color][/highlight]` becomes
   `[highlight=#e6e6ea]Alt+F2[/highlight]`. It's listed as hidden, but it will come to show if the
   theme's `text` is later moved far enough.
8. **Should it drop a tag that keeps a smiley or an address from forming?**
   `:[color=black])[/color]` becomes `:)`, and `http://a.b/[color=black].[/color]` becomes
   `http://a.b/.`.
9. **Should the report say when `--drop-plain` keeps a plain tag?** After a stray quotation mark, as
   in `[b="x][color=black]b[/color][color="black"]"]`, all of the post's tags stay.
10. **Should a bare address that has to fail get the most contrast that it can?** With bug 1's theme,
    `[highlight=pink][url]http://a[/url][/highlight]` is 1.23:1, where the page's color would give
    4.08:1. It's listed as a failure.
11. **Should a skipped post's earlier copy stay in OUT?** The report lists the post as not adapted,
    but the copy from the last run is still there, in that run's colors.

## 2027-01-09, at 57c3e89
A second review, of what the first didn't try. It found two more bugs, and neither loses data. Bugs
and questions are numbered on from the first review's. The theme is example/theme.json unless
another is given.

**Tried,** all through the built program:
- 72,000 drawn posts on six dark themes, looking for needlessly bad hues, look-alikes that were split
  up, and highlights that merged while a color was free. That found bug 5 and question 18.
- 57,600 more, on four old pages, one of them dark. Each was run plain, doubled, and with pins and
  `--colors`. None was refused, doubling changed no replacement, no pin gave way without cause or
  unlisted, and the list's counts of posts were right.
- About 50 posts by hand, mostly of help prose with brackets, and 54 spellings of CSS colors.
- OUT reached through `..`, missing folders and dangling links, pipes and folders in the way of its
  files, and adapting the output again. No original was touched.
- A table of 216 colors on 216 highlights, with a palette of 240 (4 s). One post of 52 MB took 5 s
  and 1.2 GB, or 7 s and 1.9 GB with `--drop-plain`.

### Bugs, worst first
**4. Words such as `[Left Alt]` or `[right click]` are left illegible, and aren't listed.**

    Hold [highlight=cyan][Left Alt][/highlight] and drag.
    [color=red]Never [highlight]just [right click] it[/highlight]![/color]

- Right: they're legible or listed (rule 1), as `[Alt]` and `[double click]` are in their place.
  Those get #1e1f26 (10.40:1) and #5c2326 (9.34:1). These too are words that a reader sees. They're
  never closed, and neither README.md nor NOTES.md makes a tag of them.
- Seen: `[Left Alt]` is #e6e6ea on #6fe0d6, which is 1.26:1. In the second post, "just" and "it"
  each get a tag, and `[right click]` between them is #ff8a85 on #f1e479, which is 1.74:1. The
  report has no failure, and the exit code is 0.

**5. Blue words leave the links' color, and take one that other text needed.** With the example
theme's first four colors, and `"palette": ["#a8b1ff"]`:

    a [color=steelblue]Note[/color] [quote][color=blue]Get[/color] [url=x]it[/url][/quote]

- Right: "Get" is #7cc4ff like the link, "Note" is #a8b1ff, and nothing is lost. That's what comes
  out without the `[quote]` tags, and both colors are legible on a quotation. NOTES.md says that a
  color "that's like a link's joins the post's links", and README.md that colors are kept apart
  while a legible one is free.
- Seen: "Get" is #a8b1ff, and "Note" has the link's #7cc4ff. The lost distinction is listed.
- With the whole example theme, "Get" still takes #a8b1ff, so "Note" turns gray. With Dracula's
  colors and teal for steelblue, "Get" has the color of plain text if the post has none, and
  `--drop-plain` then drops its tag. The report warns of neither.

### For the owner to decide
Each of these follows README.md or NOTES.md, or falls in a gap that they name, and could still hurt.
The exit code is 0, and the report gives no warning, unless that's said.

12. **Should a color tag with no `=` and no closing tag be words?**
    `Choose [Color Black] in the menu.` becomes `Choose [Color #e6e6ea] in the menu.` With
    `--drop-plain` the words are gone: `Choose  in the menu.`
13. **Should `[email removed]` begin a link?** It's never closed, so the rest of the post is taken
    for a link's text. In `[color=red]Mail [email removed] and [highlight]back up[/highlight][/color]`
    the last words are reported at 4.73:1, in the link color. If the forum draws them red, they're
    3.90:1. `[email protected]` is read the same way.
14. **Does the forum show a closing tag that it doesn't know?** If so, `[/home]` is text that's
    never checked. In `Mount [highlight=cyan][/home][/highlight] first.` it's 1.26:1.
15. **Does it draw colors in code, in an author's name, or behind a table's cell?** The navy stays in
    `[code]name=[color=navy]x[/color][/code]`, at 1.22:1, and in `[quote="[color=navy]Ann[/color]"]`.
    In a bare address, it would be listed. Plain text in `[TD="bgcolor: #FFFFFF"]` is 1.24:1.
16. **Should posts whose names begin with a dot be listed?** `.gtkrc-2.0 is ignored.txt` and
    `...and icons?.txt` are missing from OUT, and the report doesn't mention them.
17. **Should an old page that hides its own text be refused?** With
    `"original": {"text": "#eee", "background": "#222"}`, the old `quote` is still its default of
    #eeeeee. So the plain text of every quotation is taken for a spoiler, and made invisible:
    `[quote][color=#2e303b]Try this[/color][/quote]`. It's listed, but only as hidden text.
18. **Should two colors be able to trade hues?** With all of Nord, and #3b4252 for `quote`, "Safe"
    comes out yellow (#ebcb8b) and "Risky" green (#a3be8c). The other way round is just as legible
    and distinct.

        a [color=orangered]Stop[/color] [quote][color=teal]Note[/color] [color=green]Safe[/color] [color=orange]Risky[/color][/quote]

19. **Should a post that's all in one color become plain?** `[color=gray]Edited in 2009.[/color]`
    gets the theme's `text`, though the palette has a gray, and `--drop-plain` then drops its tag.
20. **Should a transparent highlight stay transparent?** Pasted `[bgcolor=transparent]` becomes
    `[bgcolor=#1e1f26]`, even with `--drop-plain`. It will show as a box if the theme's `background`
    is adjusted later.
21. **Should a white spoiler stay hidden in a quotation?** `[color=white]Alt+F2[/color]` does on the
    page. Inside `[quote]`, where it was all but invisible on #eeeeee, it's shown at 5.33:1.
22. **Should a sample of a color be left alone?** In `[bgcolor=#2e3436]    [/bgcolor] #2e3436`, the
    dark patch turns #e6e6ea beside its unchanged label.
