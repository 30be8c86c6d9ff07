test "a design costs the sum of its parts, and removing one refunds it" {
  var design = Design.drawn(["gg", "ce"])
  expect design.price() == 60 + 60 + 150 + 250
  design.remove(grid.named("B2"))
  design.fit(grid.named("A1"), :helium)
  expect design.price() == 170 + 60 + 150
}

test "a fill stops at empty and at full, and an engine has none" {
  var design = Design.drawn(["be"])
  design.change_fill(0, 1)
  expect design.at(0)?.fill == 5
  for _ in 0..9 { design.change_fill(0, -1) }
  expect design.at(0)?.fill == 0
  design.change_fill(1, -1)
  expect design.at(1) == Fitting.new(:engine)
}

test "parts that only touch at a corner, or across the grid's edge, aren't joined" {
  expect Design.starter().is_one_piece()
  expect not Design.drawn(["g.", ".g"]).is_one_piece()
  expect not Design.drawn([".............g", "g"]).is_one_piece()
}
