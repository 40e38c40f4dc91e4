test "a coated kernel yields one kernel and one husk, and the rest stay as they were" {
  var stock = Stock([:stone, :coated, :grit, :coated])
  stock.free_kernel(1)
  expect stock.kinds == [:stone, :kernel, :grit, :coated, :husk]
  stock.free_kernel(3)
  expect stock.kinds == [:stone, :kernel, :grit, :kernel, :husk, :husk]
  expect stock.rubbed == 2
}

expect Kind.all.filter(kind => kind.is_grain()) == [:kernel, :coated]
