#!/bin/sh
# Runs the built program on years of posts, and on posts that could make it slow.
set -eu
theme=$(dirname "$0")/../example/theme.json
mkdir posts

awk 'function color() { return sprintf("#%06x", int(rand() * 16777216)) }
BEGIN {
  for (n = 0; n < 5000; n++) {
    printf "a [color=%s]b [bg=%s]c[/bg][/color] [url=d]e[/url]\n", color(), color() > ("posts/" n)
    close("posts/" n)
  }
  for (n = 0; n < 50000; n++) {
    printf "[bg=%s][color=%s]x[/color][/bg]\n", color(), color() > "posts/grid"
    printf "[quote][color=red][bg=yellow]x[/url]\n" > "posts/deep"
    printf "[code][x][url][a=\"[noparse]" > "posts/unclosed"
    printf "[a b=\047[a=\" " > "posts/quoted"
    printf "%s[Left Alt][bg][code x][url x][img x]", n ? "" : "[own][url t=1][img=a]" > "posts/words"
    printf "\302\240\343\200\200%s", n == 25000 ? "x" : "" > "posts/spaces"
    printf "[img] [url]=" > "posts/reopened"
    printf "[url=[a][b][quote=[" > "posts/unpaired"
    printf "%s[a][url=b][]", n ? "" : "[quote=" > "posts/pairs"
  }
  print "" > "posts/unpaired"
  print "" > "posts/pairs"
  print "" > "posts/spaces"
  print "" > "posts/unclosed"
  print "" > "posts/quoted"
  print "[/img][/url]" > "posts/reopened"
  print "[/own]" > "posts/words"
}'

"$PROGRAM" posts out --theme "$theme" > summary
grep -qF 'Adapted 5,009 posts' summary
grep -qx 'Contrast failures: 0' summary
cmp posts/words out/posts/words

# Apart from color tags and the values of highlights, every byte is the same.
without_colors() { cat "$1"/* | sed -E 's,\[/?color[^]]*\],,g; s,\[bg=[^]]*\],[bg],g'; }
without_colors posts > before
without_colors out/posts > after
cmp before after

# The same posts, with a thousand pins in each part.
awk 'BEGIN {
  for (n = 1; n <= 1000; n++) {
    part = part sprintf(",\"#%06x\":\"%s\"", n * 16001, n % 2 ? "#ff8a85" : "#5c2326")
  }
  printf "{\"text\":{%s},\"highlight\":{%s}}", substr(part, 2), substr(part, 2)
}' > pins
"$PROGRAM" posts pinned --theme "$theme" --pins pins --colors > summary
grep -qF 'Adapted 5,009 posts' summary
grep -qx 'Contrast failures: 0' summary
grep -qE '^text #000000 in 5,0[0-9]{2} posts: #e6e6ea ' summary
without_colors pinned/posts > after
cmp before after

# One address can hold any number of color tags, and of keys that look like them.
awk 'BEGIN {
  printf "[url][email]"
  for (n = 0; n < 50000; n++) print "[bg=red]?f[color]=red&f[url]=[img]="
  for (n = 0; n < 50000; n++) printf "[/bg]"
  print "[/email][/url]"
}' > address
code=0
"$PROGRAM" address out --theme "$theme" > summary || code=$?
[ "$code" = 1 ]
grep -qx "Color values that weren't read: 50,000" summary
grep -qx 'address:50000: "red"' out/report.txt
cmp address out/posts/address

# Plain tags are dropped from the same posts, and from ones that are full of them. A tag stays if
# its words would join into markup, and that costs no more than the others.
awk 'BEGIN {
  for (n = 0; n < 50000; n++) {
    printf "[color=#000]a[/color] " > "posts/pasted"
    printf "[color=black][quote]a" > "posts/nested"
    printf "a[[color=black]i[/color]][[color=black]0[/color]]" > "posts/joining"
    printf "%s[color=black]b[/color]", n ? "" : "[b=\"a]" > "posts/stray"
  }
  print "" > "posts/pasted"
  print "" > "posts/nested"
  print "" > "posts/joining"
  print "[color=\"black\"]\"]" > "posts/stray"
}'
"$PROGRAM" posts kept --theme "$theme" > summary
"$PROGRAM" posts dropped --theme "$theme" --drop-plain > summary
grep -qF 'Adapted 5,013 posts' summary
count_tags() { cat "$1"/posts/* | grep -oF '[color=' | wc -l; }
tr -d , < summary | grep -qx "Plain color tags dropped: $(($(count_tags kept) - $(count_tags dropped)))"
grep -v '^Plain color tags dropped: ' dropped/report.txt | cmp - kept/report.txt
[ "$(cat dropped/posts/pasted dropped/posts/nested | grep -c color)" = 0 ]
[ "$(grep -oF 'a[[color=#e6e6ea]i[/color]][0]' dropped/posts/joining | wc -l)" -eq 50000 ]
cmp kept/posts/stray dropped/posts/stray
without_colors kept/posts > before
without_colors dropped/posts > after
cmp before after
