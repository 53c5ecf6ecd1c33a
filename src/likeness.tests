import ./color { rgb }

fn best_on_dark(original: Int, candidates: [Int]) -> Int? {
  white = Shade(rgb(0xffffff))
  dark = Shade(rgb(0x202020))
  candidates.min_by(each => mismatch(Shade(rgb(original)), white, Shade(rgb(each)), dark))
}

test "colors look alike only if a reader would confuse them" {
  expect look_alike(rgb(0xff0000), rgb(0xfe0101))
  expect look_alike(rgb(0x000000), rgb(0x111111))
  expect look_alike(rgb(0xffffff), rgb(0xf7f7f7))
  expect not look_alike(rgb(0xffffff), rgb(0xf5f5f5))
  expect not look_alike(rgb(0xff0000), rgb(0xcc0000))
  expect not look_alike(rgb(0xffffff), rgb(0xffffe0))
}

test "text colors have to differ by more than backgrounds do" {
  (first, second) = each(
    (0xd8dee9, 0xe5e9f0),
    (0xd8dee9, 0xeceff4),
    (0x88c0d0, 0x8fbcbb),
    (0x93a1a1, 0x839496),
    (0xeee8d5, 0xfdf6e3),
    (0xffffff, 0xececec),
  )
  expect Shade(rgb(first)).reads_like(Shade(rgb(second)))
  expect not look_alike(rgb(first), rgb(second))
}

expect not Shade(rgb(0x7cc4ff)).reads_like(Shade(rgb(0xa8b1ff)))
expect not Shade(rgb(0xffffff)).reads_like(Shade(rgb(0xebebeb)))

test "hue counts for more than lightness" {
  candidates = [0xff8080, 0x80ff80, 0xa0c0ff, 0xffff80, 0x909090, 0xffffff]
  expect best_on_dark(0x800000, candidates) == 0xff8080
  expect best_on_dark(0x006400, candidates) == 0x80ff80
  expect best_on_dark(0x000080, candidates) == 0xa0c0ff
  expect best_on_dark(0x808000, candidates) == 0xffff80
}

test "what was faint stays faint, and what was strong stays strong" {
  expect best_on_dark(0x999999, [0x909090, 0xffffff]) == 0x909090
  expect best_on_dark(0x222222, [0x909090, 0xffffff]) == 0xffffff
  expect best_on_dark(0xffff00, [0xffff80, 0x504800]) == 0x504800
}

test "any four colors have a mismatch" (a: Color, b: Color, c: Color, d: Color) {
  expect 0 <= mismatch(Shade(a), Shade(b), Shade(c), Shade(d)) < mismatch_limit
}

test "the members of a group all look alike" (levels: List<u8>) {
  grays = levels.map(level => Color { red: level / 4, green: level / 4, blue: level / 4 })
  leaders = find_leaders([], grays)
  for a in grays {
    for b in grays {
      if leaders[a] == leaders[b] { expect look_alike(a, b) }
    }
  }
}

test "text colors in a group all read alike, and no two groups could be one" (levels: List<u8>) {
  grays = levels.map(level => Color { red: level, green: level, blue: level })
  leaders = find_lettering_leaders(grays)
  groups = grays.map(gray => Shade(gray)).group_by(shade => leaders[shade.color])
  for leader, members in groups {
    for other_leader, others in groups {
      are_alike = members.all(member => others.all(other => member.reads_like(other)))
      expect are_alike == (leader == other_leader)
    }
  }
}

test "a fixed color leads itself and what looks like it" {
  fixed = [rgb(0xffffff), rgb(0xfefefe)]
  expect find_leaders(fixed, [rgb(0xf8f8f8), rgb(0xf0f0f0)]).values()
    == [fixed[0], fixed[1], fixed[0], rgb(0xf0f0f0)]
}
