#!/bin/sh
# Runs the built program on years of posts, and on posts that could make it slow.
set -eu
theme=$(dirname "$0")/../example/theme.json
mkdir posts

awk 'function color() { return sprintf("#%06x", int(rand() * 16777216)) }
BEGIN {
  for (n = 0; n < 5000; n++) {
    printf "a [color=%s]b [bg=%s]c[/bg][/color] [url=d]e[/url]\n", color(), color() > ("posts/" n)
    close("posts/" n)
  }
  for (n = 0; n < 50000; n++) {
    printf "[bg=%s][color=%s]x[/color][/bg]\n", color(), color() > "posts/grid"
    printf "[quote][color=red][bg=yellow]x[/url]\n" > "posts/deep"
    printf "[code][x][url][a=\"[noparse]" > "posts/unclosed"
    printf "[a b=\047[a=\" " > "posts/quoted"
    printf "[img] [url]=" > "posts/reopened"
    printf "[url=[a][b][quote=[" > "posts/unpaired"
    printf "%s[a][url=b][]", n ? "" : "[quote=" > "posts/pairs"
  }
  print "" > "posts/unpaired"
  print "" > "posts/pairs"
  print "" > "posts/unclosed"
  print "" > "posts/quoted"
  print "[/img][/url]" > "posts/reopened"
}'

"$PROGRAM" posts out --theme "$theme" > summary
grep -qF 'Adapted 5,007 posts' summary
grep -qx 'Contrast failures: 0' summary

# Apart from color tags and the values of highlights, every byte is the same.
without_colors() { cat "$1"/* | sed -E 's,\[/?color[^]]*\],,g; s,\[bg=[^]]*\],[bg],g'; }
without_colors posts > before
without_colors out/posts > after
cmp before after

# The same posts, with a thousand pins in each part.
awk 'BEGIN {
  for (n = 1; n <= 1000; n++) {
    part = part sprintf(",\"#%06x\":\"%s\"", n * 16001, n % 2 ? "#ff8a85" : "#5c2326")
  }
  printf "{\"text\":{%s},\"highlight\":{%s}}", substr(part, 2), substr(part, 2)
}' > pins
"$PROGRAM" posts pinned --theme "$theme" --pins pins --colors > summary
grep -qF 'Adapted 5,007 posts' summary
grep -qx 'Contrast failures: 0' summary
grep -qE '^text #000000 in 5,0[0-9]{2} posts: #e6e6ea ' summary
without_colors pinned/posts > after
cmp before after

# One address can hold any number of color tags, and of keys that look like them.
awk 'BEGIN {
  printf "[url][email]"
  for (n = 0; n < 50000; n++) print "[bg=red]?f[color]=red&f[url]=[img]="
  for (n = 0; n < 50000; n++) printf "[/bg]"
  print "[/email][/url]"
}' > address
code=0
"$PROGRAM" address out --theme "$theme" > summary || code=$?
[ "$code" = 1 ]
grep -qx "Color values that weren't read: 50,000" summary
grep -qx 'address:50000: "red"' out/report.txt
cmp address out/posts/address
