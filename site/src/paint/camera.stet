// Which part of the seafloor is in the frame, and how its meters map to the frame's pixels.
import browser
import extra/gestures { Motion }
import extra/zoomable/zoom { Extent, Zoom, drawn_at }
import ../rules/point { Point }
import ./brush { Pen, Spot }

pub const max_zoom = 6.0

// `frame` is a width and a height in pixels, and `floor` is the same in meters.
pub data Camera { frame: Spot, floor: Spot, zoom: Zoom }

// Pixels to the meter, when the whole floor just fits.
fn Camera.fit(self) -> F64 { min(@frame.x / @floor.x, @frame.y / @floor.y) }

pub fn Camera.scale(self) -> F64 { @fit() * @zoom.scale }

fn Camera.across(self) -> Extent { Extent(@frame.x, @floor.x * @fit()) }
fn Camera.down(self) -> Extent { Extent(@frame.y, @floor.y * @fit()) }

pub fn Camera.pixel_of(self, place: Point) -> Spot {
  Spot(
    drawn_at(F64(place.x) / @floor.x, @zoom.x, @zoom.scale, @across()),
    drawn_at(F64(place.y) / @floor.y, @zoom.y, @zoom.scale, @down()),
  )
}

pub fn Camera.place_under(self, pixel: Spot) -> Point {
  origin = @pixel_of(Point(0, 0))
  Point(@meters(pixel.x - origin.x), @meters(pixel.y - origin.y))
}

fn Camera.meters(self, pixels: F64) -> Int { (pixels / @scale()).round().to_int_clamped() }

pub fn Camera.zoom_after(self, motion: Motion) -> Zoom {
  var moved = @zoom
  moved.follow(motion, @across(), @down(), max_zoom)
  moved
}

// Wipes a canvas, sizes it for sharp lines, and sets its pen to draw in meters.
pub fn Camera.prepare(self, pen: Pen) {
  density = min(window.device_pixel_ratio, 2.0)
  width = (@frame.x * density).to_int_clamped()
  height = (@frame.y * density).to_int_clamped()
  if pen.canvas.width != width { pen.canvas.width = width }
  if pen.canvas.height != height { pen.canvas.height = height }
  pen.set_transform(density, 0, 0, density, 0, 0)
  pen.clear_rect(0, 0, @frame.x, @frame.y)

  origin = @pixel_of(Point(0, 0))
  pen.transform(@scale(), 0, 0, @scale(), origin.x, origin.y)
  pen.line_cap = :round
  pen.line_join = :round
}
