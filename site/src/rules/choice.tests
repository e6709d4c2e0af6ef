test "the next coat is the next in the wardrobe, and there's none after the last or a daily one" {
  expect Choice.wardrobe(:columbine).next() == Choice.wardrobe(:pierrot)
  expect Choice.wardrobe(:finale).next() is none and Choice.daily(20_827).next() is none
}
