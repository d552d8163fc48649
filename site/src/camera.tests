fn shows(camera: Camera, point: Vector) -> Bool {
  pixel = camera.to_pixel(point)
  0.0 <= pixel.x <= camera.size.x and 0.0 <= pixel.y <= camera.size.y
}

type Pixels = Int where 100 <= it <= 4000

test "the whole tower fits any canvas" (width: Pixels, height: Pixels) {
  camera = Camera { size: plane.at(F64(width), F64(height)) }
  expect shows(camera, plane.at(0.0, 0.0))
  expect shows(camera, plane.at(F64(tower.width), F64(tower.street)))
}

test "a pixel and its point in the world lead back to each other" {
  camera = Camera { size: plane.at(800.0, 505.0), center: plane.at(100.0, 200.0), zoom: 2.0 }
  expect camera.to_world(plane.at(410.0, 232.5)) == plane.at(110.0, 180.0)
  expect camera.to_pixel(plane.at(110.0, 180.0)) == plane.at(410.0, 232.5)
}

test "the camera keeps a corner in view on a phone, and then goes back" {
  var camera = Camera { size: plane.at(360.0, 640.0) }
  camera.follow(plane.at(480.0, 0.0), 5.0)
  expect camera.zoom > 1.6 and shows(camera, plane.at(530.0, -50.0))
  camera.follow(none, 5.0)
  expect camera.zoom.is_near(1.0, 0.001) and shows(camera, plane.at(0.0, 0.0))
}
