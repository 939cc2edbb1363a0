const whole = Camera { frame: Spot(600, 400), floor: Spot(1200, 600), zoom: Zoom() }

test "the whole floor is centered in the frame" {
  expect whole.pixel_of(Point(0, 0)) == Spot(0, 50)
  expect whole.place_under(Spot(600, 350)) == Point(1200, 600)
}

test "zooming keeps the same place under the pointer" {
  close = Camera { ..whole, zoom: whole.zoom_after(Motion { x: 200, y: 180, scale: 3 }) }
  expect close.scale() == 1.5
  expect close.place_under(Spot(200, 180)) == Point(400, 260)
}
