// The comic panel round a specimen. Its scenery is drawn on a sheet of a fixed size, which is
// scaled up until the balloon fits in the sky above it.
import ./geometry { Point, Rect }

const sheet_width = 400
const sheet_height = 320
const sky = Rect { left: 24, top: 16, right: 376, bottom: 216 }

pub data Panel { border: Rect }

pub fn Panel.around(body: Rect, least_width: Int) -> Panel {
  needed = max(body.width() * sheet_width / sky.width(), body.height() * sheet_width / sky.height())
  width = max(needed, least_width)
  left = (body.left + body.right - width) / 2

  // A small balloon hangs low, so that its tail stays short.
  spare_sky = sky.height() * width / sheet_width - body.height()
  top = body.top - sky.top * width / sheet_width - spare_sky * 2 / 3
  bottom = top + sheet_height * width / sheet_width
  Panel { border: Rect { left, top, right: left + width, bottom } }
}

// A length on the sheet, in the balloon's units.
pub fn Panel.scaled(self, length: Int) -> Int { length * @border.width() / sheet_width }

// A point on the sheet, in the balloon's units.
pub fn Panel.spot(self, x: Int, y: Int) -> Point {
  Point { x: @border.left + @scaled(x), y: @border.top + @scaled(y) }
}

// An SVG transform, for art that's drawn in the sheet's units.
pub fn Panel.sheet_at(self, origin: Point) -> Text {
  "translate({origin.x} {origin.y}) scale({F64(@border.width()) / F64(sheet_width)})"
}
