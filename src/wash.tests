test "the wash is strongest at the ends of the hull, and slack amidships" {
  expect (push(36.0, 0.0, 10.0) - 2.2).abs() < 1e-9
  expect (push(-32.0, 0.0, 10.0) + 1.9).abs() < 1e-9
  expect push(4.0, 0.0, 10.0).abs() < 0.1
}

test "twice the speed makes four times the wash, and five meters of water halve it" {
  along = each(-40.0, -20.0, 20.0, 40.0)
  expect (push(along, 2.0, 8.0) / push(along, 2.0, 4.0) - 4.0).abs() < 1e-9
  expect (push(along, 5.0, 8.0) / push(along, 0.0, 8.0) - 0.5).abs() < 1e-9
}

test "the wash has no sudden edge" {
  for tenths in -900..900 {
    along = F64(tenths) / 10.0
    expect (push(along + 0.1, 0.0, 12.0) - push(along, 0.0, 12.0)).abs() < 0.02
  }
}
