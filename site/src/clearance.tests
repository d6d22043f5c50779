import ./shapes { line }

test "words need ten units of clear sky, on any one side" {
  drawing = [line(-50, 0, 50, 0), line(0, -20, 0, 20)]
  (x, y) = each((60, 0), (-60, 0), (0, 30), (0, -30))
  expect keeps_off([line(x, y, 2 * x, 2 * y)], drawing)
  expect not keeps_off([line(2 * x, 2 * y, x - x / 60, y - y / 30)], drawing)
}

test "a line that crosses a drawing isn't clear of it, however far off its ends are" {
  expect not keeps_off([line(-900, 0, 900, 0)], [line(0, -20, 0, 20)])
}

test "anything keeps off an empty sky" {
  expect keeps_off([line(-25_000, -25_000, 25_000, 25_000)], [])
}
