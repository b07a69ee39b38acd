import ./reading { Screen }

test "every line of the rules is shown whole, above the key bar" {
  page = each(Page.all)
  screen = Screen.of((edit frame) => draw(edit frame, page))
  shown = List.filled_by(23, row => screen.at(row)).join(" ")
  for section in sections_on(page) {
    expect shown.contains("{section.heading} {section.text.words().list().join(" ")}")
  }
}
