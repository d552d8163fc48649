fn shows(camera: Camera, point: Vector) -> Bool {
  pixel = camera.to_pixel(point)
  0.0 <= pixel.x <= camera.size.x and 0.0 <= pixel.y <= camera.size.y
}

type Pixels = Int where 100 <= it <= 4000

test "the whole tower fits any canvas" (width: Pixels, height: Pixels) {
  camera = Camera { size: plane.at(F64(width), F64(height)) }
  expect shows(camera, plane.at(0.0, 0.0))
  expect shows(camera, plane.at(F64(tower.width), F64(tower.street)))
}

test "a pixel and its point in the world lead back to each other" {
  camera = Camera { size: plane.at(800.0, 505.0), center: plane.at(100.0, 200.0), zoom: 2.0 }
  expect camera.to_world(plane.at(410.0, 232.5)) == plane.at(110.0, 180.0)
  expect camera.to_pixel(plane.at(110.0, 180.0)) == plane.at(410.0, 232.5)
}

test "the camera keeps a corner in view on a phone, and then goes back" {
  var camera = Camera { size: plane.at(360.0, 640.0) }
  camera.follow(plane.at(480.0, 0.0), 5.0)
  expect camera.zoom > 1.6 and shows(camera, plane.at(530.0, -50.0))
  camera.follow(none, 5.0)
  expect camera.zoom.is_near(1.0, 0.001) and shows(camera, plane.at(0.0, 0.0))
}

type Anywhere = Int where -1000 <= it <= 2000
type Milliseconds = Int where 0 <= it <= 250

// The window can be another size in each frame.
data Frame {
  width: Pixels,
  height: Pixels,
  clear_width: Pixels,
  subject: (Anywhere, Anywhere)?,
  time: Milliseconds,
}

test "wherever the toy goes, every column stays between the panels" (frames: List<Frame>) {
  var camera = Camera {}
  for frame in frames {
    // The style sheet always leaves half of the window's height.
    clear_width = F64(max(frame.clear_width, frame.height / 2 + 1))
    camera.size = plane.at(F64(frame.width), F64(frame.height))
    camera.clear_width = clear_width
    camera.follow(frame.subject.map(((x, y)) => plane.at(F64(x), F64(y))), F64(frame.time) / 1000.0)
    for x in [0.0, F64(tower.width)] {
      expect (camera.to_pixel(plane.at(x, 0.0)).x - camera.size.x / 2.0).abs() < clear_width / 2.0
    }
  }
}

test "between panels, the camera still closes in as far as there's room" {
  var camera = Camera { size: plane.at(2000.0, 1010.0), clear_width: 804.0 }
  camera.follow(plane.at(240.0, 400.0), 5.0)
  expect camera.zoom.is_near(1.5, 0.001)
  camera.clear_width = 1200.0
  camera.follow(plane.at(240.0, 400.0), 5.0)
  expect camera.zoom.is_near(1.65, 0.001)
}
