import test_tabs { css, open_tab }

with test_tabs

test "the field guide names every landmark and animal" {
  names = open_tab("/").texts(css(".field-guide li"))
  expect names.size == 12
  expect names[..3] == ["red-roofed well", "stripe-roofed mill", "straw-roofed tower"]
  expect names[6..9] == ["speckled hen", "black goat", "white cat"]
}

test "the title screen introduces twelve different villagers" {
  expect Set.of(open_tab("/").texts(css(".village li"))).size == 12
}

test "the sample signs are given their right answers" {
  expect open_tab("/").texts(css(".signs p"))
    == ["Here, go left.", "Here, go right.", "Here, go left."]
}
