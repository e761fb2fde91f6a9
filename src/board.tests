test "an area fails, and part of it is repaired" {
  var board = Board(6, 5)
  board.set(Area { x: 1, y: 1, width: 3, height: 2 }, :dead)
  board.set(Area { x: 5, y: 4 }, :stuck)
  board.set(Area { x: 2, y: 2 }, :ok)
  expect board.fault_map() == ["......", ".xxx..", ".x.x..", "......", ".....*"]
  expect board.count(:dead) == 5 and board.count(:stuck) == 1
}

test "an area is set whole or refused" (area: Area) {
  var board = Board(6, 5)
  board.set(area, :dead) catch _ {
    expect board.count(:dead) == 0
    return
  }

  expect board.count(:dead) == area.width * area.height
}
