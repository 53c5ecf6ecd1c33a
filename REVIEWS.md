# Reviews

## 2027-01-09, at 2715bf1
Three bugs were found. None loses data, and none is in `--drop-plain`. The theme is
example/theme.json unless another is given.

**Tried,** all through the built program:
- About 80 posts by hand, with overlapping and unclosed tags, prose that looks like markup, and
  words that join when a tag is dropped.
- 120,000 drawn posts against a separate reader, on four dark themes and on random ones, at ratios
  from 3 to 10. Each was run plain, with pins, and with pins and `--drop-plain`. No failure or lost
  text distinction went unlisted, no post was refused, and just the ticket's tags were dropped.
- Odd file names, misshapen pins, a piped post, two runs into one OUT at once, a killed run, and
  posts that were removed or replaced during a run.
- 20,000 posts (5 s), and single posts of up to 20,000 colors on a palette of 240 (6 s at most).

### Bugs, worst first
**1. Blue words on a highlight are made illegible by a bare address beside them.** With these colors
of Solarized, at the default contrast:

    {"text": "#839496", "background": "#002b36", "link": "#268bd2", "quote": "#073642",
     "palette": ["#fdf6e3", "#d33682"]}

    [highlight=pink][color=blue]Download:[/color] [url]http://a[/url][/highlight]

- Right: only the address fails. Without it, the words get #002b36 on #fdf6e3, which is 13.91:1.
  NOTES.md says that a highlight is chosen for legibility first. Rule 4's exception doesn't apply,
  since blue (#0000ff) isn't the address's color (#0000ee).
- Seen: the highlight becomes #d33682 and the words #268bd2, which is 1.23:1. Both failures are
  listed. The whole of Solarized does the same, and so does the example theme with a yellow
  highlight at `--contrast 10`.

**2. A no-break space counts as visible text.** Pasted text is full of them. Below, `_` is U+00A0,
in UTF-8 or, for the first post, also in Latin-1.

    [color=red]Warning[/color][color=darkred]_[/color] text
    Plain[color=#333]_[/color]text
    [quote][color=red]_[/color][/quote]a

- Right: what an ordinary space gives, since NOTES.md says "Whitespace isn't a run". The warning is
  #ff8a85, the second post loses no distinction, and the third passes at `--contrast 12`.
- Seen: the space takes the palette's only red, so the warning turns orange (#ffb86c), with nothing
  listed as lost. The second post is listed for losing "#000000, #333333". The third has a contrast
  failure for `" "`, and exit code 1. U+3000 takes the red too.

**3. Where nothing is legible, blue words beside a bare address don't get the most contrast.** With
`--contrast 12`:

    [quote][color=blue]See[/color] [url]http://a[/url][/quote]

- Right: "See" is #e6e6ea, at 10.53:1, as it is without the address. NOTES.md says "If no color of
  the palette is legible on a background, text gets the one with the most contrast."
- Seen: it's #7cc4ff, at 6.98:1. It's listed as a failure either way.

### For the owner to decide
Each of these follows README.md or NOTES.md, and could still hurt. The exit code is 0, and the report
gives no warning, unless that's said.

1. **Should a highlight tag with no value and no closing tag be words?** A post that shows a settings
   file outside `[code]`, such as `[Background]` and then `Color=30,31,38`, comes out with
   `[Background=#544a12]`. The rest of the post is taken to be highlighted. If it has red text too,
   its plain words get `[color=#1e1f26]`, which is the page's own color. They'd vanish on a forum
   that doesn't take that line for a tag. `[bg] Bulgarian` is rewritten too.
2. **Should a run refuse an OUT that it didn't make?** After `recolor site/posts dark`, the reversed
   `recolor dark/posts site` overwrites the originals in site/posts. Rule 6 only guards the posts of
   the same run.
3. **Should what the forum draws itself be kept legible?**
   `[color=red][quote=Ann][highlight]Stop[/highlight][/quote][/color]` gets `[color=#5c2326]`. If
   "Ann wrote:" inherits that, it's 1.08:1. A list's numbers go the same way, at 1.35:1.
4. **Does the forum turn a plain `http://…` into a link?** It's read as words. In
   `[color=red]a [highlight]b http://a.b/c[/highlight][/color]` it lands on #f1e479, where the link
   color is 1.43:1.
5. **Does the forum have other tags that color text, or that show it as code?** `[font color=navy]`
   keeps its navy, which is 1.03:1 on the page. Color tags are put inside `[icode]a[i]=1[/icode]`
   when it needs a color, and one that's shown in `[icode]` gets a new value.
6. **Does it write `[quote author=[mod] Ann]`?** That's read as text, so with Dracula's colors red
   inside it is drawn at 2.91:1. A color tag also goes around the opening tag of
   `[url=/?a[b[c]]=1]this[/url]`, and closes inside the link.
7. **Should `--drop-plain` keep the tag of hidden text?**
   `[highlight=black][color=black]Alt+F2[/color][/highlight]` becomes
   `[highlight=#e6e6ea]Alt+F2[/highlight]`. It's listed as hidden, but it will come to show if the
   theme's `text` is later moved far enough.
8. **Should it drop a tag that keeps a smiley or an address from forming?**
   `:[color=black])[/color]` becomes `:)`, and `http://a.b/[color=black].[/color]` becomes
   `http://a.b/.`.
9. **Should the report say when `--drop-plain` keeps a plain tag?** After a stray quotation mark, as
   in `[b="x][color=black]b[/color][color="black"]"]`, all of the post's tags stay.
10. **Should a bare address that has to fail get the most contrast that it can?** With bug 1's theme,
    `[highlight=pink][url]http://a[/url][/highlight]` is 1.23:1, where the page's color would give
    4.08:1. It's listed as a failure.
11. **Should a skipped post's earlier copy stay in OUT?** The report lists the post as not adapted,
    but the copy from the last run is still there, in that run's colors.
