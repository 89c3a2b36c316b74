fn sized(width: Int, height: Int) -> Camera {
  var camera = Camera()
  camera.resize(width, height)
  camera
}

expect sized(960, 540).shown() == Camera2d { top_left: Vec2.zero(), size: map.size }
expect sized(960, 600).to_window(Vec2.zero()) == vec2(0, 30)
expect sized(375, 750).shown().size == vec2(750, 1500)

test "zooming keeps the point under the pointer, and dragging can't lose the map" {
  var camera = sized(960, 540)
  camera.follow(Motion { x: 600.0, y: 100.0, scale: 4.0 })
  expect camera.scale() == 2 and camera.to_map(vec2(600, 100)) == vec2(1200, 200)

  camera.follow(Motion { x: 600.0, y: 100.0, dx: 9000.0, dy: 9000.0 })
  expect camera.shown().top_left == Vec2.zero()

  camera.follow(Motion { x: 0.0, y: 0.0, scale: 0.0 })
  expect camera == sized(960, 540)
}
