import math { pi }

fn camera_along(heading: F64) -> Camera {
  Camera(
    Shot { spot: Vector {}, height: 100.0, distance: 475.0, heading },
    Screen { width: 2000.0, height: 1000.0 },
  )
}

test "the subject is in the middle, and what's right of it or above it is drawn so" {
  camera = camera_along(0.0)
  expect camera.see(Vector {}, 100.0) == Dot { x: 1000.0, y: 620.0, scale: 2.0 }
  expect camera.see(Vector { x: 50.0 }, 110.0) == Dot { x: 1100.0, y: 600.0, scale: 2.0 }
  expect camera.see(Vector { y: -500.0 }, 100.0) is none
}

test "a camera that has turned to the left has the migration running to its right" {
  expect camera_along(-pi / 2.0).project(Vector { y: 50.0 }, 100.0).x.is_near(1100.0, 1e-6)
}

test "a polygon is cut where it passes behind the camera" {
  spots = [Vector { y: -2000.0 }, Vector { x: -50.0 }, Vector { x: 50.0 }]
  dots = camera_along(0.0).see_polygon(spots.map(spot => Point { spot }))
  expect dots.size == 4 and dots.all(dot => dot.scale > 0.0)
}
