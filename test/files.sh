#!/bin/sh
# Runs the built program on the example, and on folders that have links in them.
set -eu
example=$(cd "$(dirname "$0")/../example" && pwd)
cp -R "$example/posts" posts

expect_exit() {
  expected=$1
  shift
  code=0
  "$PROGRAM" "$@" --theme "$example/theme.json" > stdout 2> stderr || code=$?
  [ "$code" = "$expected" ] || { echo "$*: exit code $code, not $expected: $(cat stderr)"; exit 1; }
}

# The example comes out as README.md shows.
expect_exit 0 posts out
diff - stdout <<END
Adapted 2 posts for a contrast of 4.5:1.
Contrast failures: 0
Lost distinctions: 1
Hidden text that stays hidden: 1
The report is in out/report.txt.
END
grep -qF '[color=#ff8a85]Back up [highlight=#f1e479][color=#5c2326]~/.icons[/color][/highlight]' \
  out/posts/icons.txt
grep -qF 'quiz.txt: text colors #008000, #00ff00 -> #84dd8b on #1e1f26' out/report.txt

# The example's colors are listed and pinned, as README.md shows.
expect_exit 0 posts out --colors
grep -qxF 'text #ff0000 in 2 posts: #ff8a85 (2), #5c2326 (1)' stdout
grep -qxF 'highlight #ffff00 in 1 post: #f1e479 (1)' stdout
expect_exit 0 posts out --colors --pins "$example/pins.json"
grep -qxF 'text #ff0000 in 2 posts: #ff8a85 (2), #ffb86c (1)' stdout
grep -qxF 'highlight #ffff00 in 1 post: #544a12 (1)' stdout
grep -qxF 'icons.txt:3: text #ff0000 -> #ff8a85: used #ffb86c instead' out/report.txt
grep -v highlight "$example/pins.json" | sed 's/},$/}/' > text_pins
expect_exit 0 posts out --colors --pins text_pins
grep -qxF 'text #ff0000 in 2 posts: #ff8a85 (2)' stdout

# Pins are within OUT even if they're named by a link.
cp text_pins out/pins.json
ln -s out/pins.json linked_pins
expect_exit 2 posts out --pins linked_pins
grep -qF "OUT can't hold the pins" stderr

# No link leads a write to an original.
ln -s posts alias
expect_exit 2 posts alias
mkdir -p linked_folder linked_file/posts hard_linked/posts
ln -s ../posts linked_folder/posts
ln -s ../../posts/icons.txt linked_file/posts/icons.txt
ln posts/icons.txt hard_linked/posts/icons.txt
for out in linked_folder linked_file hard_linked; do
  expect_exit 2 posts $out
  [ "$(ls -A $out)" = posts ]
  touch $out/.made-by-recolor
done
expect_exit 3 posts linked_folder
expect_exit 3 posts linked_file
expect_exit 0 posts hard_linked
diff -r "$example/posts" posts

# An empty posts/ has nothing to lose.
mkdir -p empty/posts
expect_exit 0 posts empty

# A link or a pipe among the posts is listed, and isn't opened.
ln -s icons.txt posts/link
mkfifo posts/pipe
expect_exit 1 posts out
grep -qx "Files that weren't adapted: 2" stdout
