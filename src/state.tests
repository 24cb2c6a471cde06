// Each limit counts characters, and not bytes.
test "a text is taken up to its limit, and no further" {
  over = each(0, 1)
  fits = over == 0
  expect (CommentText.of("ñ".repeat(5_000 + over)) is not none) == fits
  expect (Description.of("ñ".repeat(5_000 + over)) is not none) == fits
  expect (Note.of("ñ".repeat(1_000 + over)) is not none) == fits
  expect (SummaryText.of("ñ".repeat(300 + over)) is not none) == fits
  expect (Title.of("ñ".repeat(150 + over)) is not none) == fits
}
