// picture.tests checks that every emoji has its room, on the page itself.
test "digits and plain symbols aren't taken for emoji" {
  plain = each("7", "#", "*", "→", "é").repeat(40)
  expect of(plain, font_size: 26) == of("A".repeat(40), font_size: 26)
}
