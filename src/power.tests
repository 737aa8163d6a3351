const curve: PowerTable = [
  Point { wind: 3, kw: 20 },
  Point { wind: 6, kw: 120 },
  Point { wind: 20, kw: 2000 },
  Point { wind: 25, kw: 1000 },
]

expect output(curve, 2.99) == 0
expect output(curve, 3) == 20
expect output(curve, 4) == 53.333
expect output(curve, 4.5) == 70
expect output(curve, 6) == 120
expect output(curve, 21) == 1800
expect output(curve, 25) == 1000
expect output(curve, 25.01) == 0
expect highest_output(curve) == 2000

test "no wind gives more than the highest output" (wind: Wind) {
  expect output(curve, wind) <= highest_output(curve)
}
