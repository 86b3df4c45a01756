// Spots in the picture, and the views that put places on the table at them. The sizes here are
// README.md's, and don't come from the page's own frame.
import test_tabs { BrowserTab, TestColor, css, wait }
import ./rules/plane { Point, origin, point }

// It goes from -140 to 140 across the picture, in either view. Use one only where a test is about
// the screen, since a plain pair of numbers is always millimeters on the table.
pub data Spot { x: F64, y: F64 }

pub fn spot(x: F64, y: F64) -> Spot { Spot { x, y } }

// The view that a test expects the picture to show.
pub data View { is_close: Bool, middle: Point }

pub const whole_view = View { is_close: false, middle: origin }
pub const close_view = close_view_on(origin)

pub fn close_view_on(middle: Point) -> View { View { is_close: true, middle } }

fn View.zoom(self) -> F64 {
  if @is_close { 2.0 } else { 1.0 }
}

pub fn View.spot_of(self, place: Point) -> Spot {
  offset = (place - @middle) * @zoom()
  spot(offset.x, offset.y)
}

pub fn View.place_at(self, at: Spot) -> Point { @middle + point(at.x, at.y) / @zoom() }

// From the picture's top left corner.
pub fn Spot.pixels(self, tab: BrowserTab) -> (F64, F64) {
  width = tab.bounding_box(css("#board")).width
  ((@x + 140.0) / 280.0 * width, (@y + 140.0) / 280.0 * width)
}

pub fn point_at_spot(tab: BrowserTab, at: Spot) {
  (x, y) = at.pixels(tab)
  tab.point_at(css("#board"), x, y)
}

pub fn drag_spots(tab: BrowserTab, from: Spot, to: Spot) {
  point_at_spot(tab, from)
  tab.pointer_down()
  point_at_spot(tab, to)
  tab.pointer_up()
}

pub fn Spot.color(self, tab: BrowserTab) -> TestColor {
  wait(50ms)
  (x, y) = @pixels(tab)
  tab.color_at(css("#board"), x, y)
}

// A mark is a ring or an arrow. The knob and the knife's handles are gold. Icing and the plate are
// both pale.
pub type Sight = red_mark | amber_mark | gold | pale | cherry | cake

pub fn Spot.sight(self, tab: BrowserTab) -> Sight {
  color = @color(tab)
  match (color.r, color.g, color.b) {
    (0xe0, 0x1b, 0x33) => :red_mark
    (0xff, 0xb0, 0x20) => :amber_mark
    (0xff, 0xd1, 0x66) => :gold
    _ if color.b > 150 => :pale
    _ if color.r > 150 and color.g < 70 => :cherry
    else => :cake
  }
}
