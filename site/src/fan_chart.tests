test "each entrant's wedge reaches the rim, and is as wide as their chance" {
  drawn = wedges([[1, 2], [1, 2, 5], [1, 3]])
  expect drawn.map(it => (line_key(it.line), it.from, it.to, it.inner, it.outer)) == [
    ("1.2", 0.0, 90.0, 62.0, 229.0),
    ("1.2", 0.0, 45.0, 229.0, 396.0),
    ("1.2.5", 45.0, 90.0, 229.0, 396.0),
    ("1.3", 90.0, 180.0, 62.0, 396.0),
  ]
}

expect point(60.0, 100.0) == "-50.0 -86.6"
