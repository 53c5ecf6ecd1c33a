const roles = `"text": "#eee", "background": "#111", "link": "skyblue", "quote": "#222"`

fn theme_with(fields: Str) -> Theme { parse_theme("\{{roles}, {fields}}") }

test "the palette has the theme's own colors, and each color once" {
  expect theme_with(`"palette": ["red", "#f00", "#111"]`).palette
    == [rgb(0xeeeeee), rgb(0x111111), rgb(0x87ceeb), rgb(0x222222), rgb(0xff0000)]
}

test "the original look can be given in part" {
  expect theme_with(`"palette": [], "original": {"link": "teal"}`).before
    == Look { link: rgb(0x008080) }
}

test "a bad color or a misspelled field is refused" {
  expect theme_with(`"palette": ["reddish"]`) fails json.Error { path: "palette[0]", .. }
  expect theme_with(`"palette": ["#ff000080"]`) fails json.Error { path: "palette[0]", .. }
  expect theme_with(`"palette": [], "orignal": {}`) fails json.Error { .. }
}

test "a theme can't give one original color two replacements" {
  expect theme_with(
    `"palette": [], "original": {"link": "black"}`
  ) fails Conflict.links_split_from_text
  expect theme_with(
    `"palette": [], "original": {"quote": "white"}`
  ) fails Conflict.quotes_split_from_page
}
