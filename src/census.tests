import ./color { Pair, rgb }

// A run whose text and background were the first two colors, and are now the last two.
fn change(text: Int, background: Int, new_text: Int, new_background: Int) -> Change {
  Change {
    piece: 0,
    before: Pair { text: rgb(text), background: rgb(background) },
    after: Pair { text: rgb(new_text), background: rgb(new_background) },
  }
}

fn lines_for(posts: [List<Change>]) -> List<Text> {
  var census = Census()
  for changes in posts { census.add_post(changes, Look {}) }
  census.lines()
}

test "a post counts once for a color, and once under each of its replacements" {
  on_page = change(0xff0000, 0xffffff, 0xff79c6, 0x111111)
  quoted = change(0xff0000, 0xeeeeee, 0xff5555, 0x222222)
  var posts = List.filled(1070, List.filled(2, on_page))
  posts.push([quoted, on_page, quoted])
  expect lines_for(posts) == ["text #ff0000 in 1,071 posts: #ff79c6 (1,071), #ff5555 (1)"]
}

test "text comes before highlights, and ties go by the lowest hex value" {
  expect lines_for([
    [
      change(0x0100ff, 0xffff00, 0xcccccc, 0x333300),
      change(0xff0000, 0xffff00, 0xff5555, 0x333300),
    ],
    [
      change(0x00ff00, 0x00ffff, 0xdddddd, 0x003333),
      change(0xff0000, 0xffff00, 0xee5555, 0x333200),
    ],
  ])
    == [
      "text #ff0000 in 2 posts: #ee5555 (1), #ff5555 (1)",
      "text #00ff00 in 1 post: #dddddd (1)",
      "text #0100ff in 1 post: #cccccc (1)",
      "highlight #ffff00 in 2 posts: #333200 (1), #333300 (1)",
      "highlight #00ffff in 1 post: #003333 (1)",
    ]
}

test "hidden text isn't listed, and nor is its highlight" {
  expect lines_for([[change(0x000000, 0x000000, 0x555555, 0x555555)]]) == []
}

test "a background that's only like the page is a highlight" {
  expect lines_for([[change(0x000000, 0xfefefe, 0xeeeeee, 0x111111)]])[1..]
    == ["highlight #fefefe in 1 post: #111111 (1)"]
}
