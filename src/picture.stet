// Describes where a picture's pixels lie in the editor's memory.

// The order of a pixel's bytes. Alpha is never read or changed.
pub table Format | pixel_size: Int | red_at: Int | blue_at: Int {
  rgb            | 3               | 0           | 2
  bgr            | 3               | 2           | 0
  rgba           | 4               | 0           | 2
  bgra           | 4               | 2           | 0
}

pub const green_at = 1

// A picture's size in pixels, and the number of bytes from the start of one row to the next.
pub data Layout { width: Int, height: Int, stride: Int, format: Format }

// A rectangle of pixels, whose top left corner is at x and y.
pub data Patch { x: Int, y: Int, width: Int, height: Int }

pub inline fn Patch.has(self, x: Size, y: Size) -> Bool {
  @x <= x and i128(x) - @x < @width and @y <= y and i128(y) - @y < @height
}

pub data Rgb { red: u8, green: u8, blue: u8 }

// Whether the picture has pixels, and its rows lie apart within `size` bytes. The last row needs no
// padding, so a picture can be a view of part of a larger one.
pub fn Layout.fits(self, size: Size) -> Bool {
  if @width < 1 or @height < 1 or Size.of(@stride) is none { return false }

  row_size = i128(@width) * @format.pixel_size
  row_size <= @stride and i128(@height - 1) * @stride + row_size <= size
}

// Whether the patch has pixels, and all of them are in the picture.
pub fn Layout.contains(self, patch: Patch) -> Bool {
  0 <= patch.x < @width
    and 1 <= patch.width <= @width - patch.x
    and 0 <= patch.y < @height
    and 1 <= patch.height <= @height - patch.y
}

pub inline fn Layout.has(self, x: Int, y: Int) -> Bool { 0 <= x < @width and 0 <= y < @height }

// The column and the row that byte i lies in. Padding lies past the last of them.
pub spec fn Layout.column_at(self, i: Int) -> Int {
  if @stride < 1 { 0 } else { i % @stride / @format.pixel_size }
}

pub spec fn Layout.row_at(self, i: Int) -> Int {
  if @stride < 1 { 0 } else { i / @stride }
}

// The position in a mask of the pixel that has byte i, or none if that byte is padding.
pub spec fn Layout.pixel_at(self, i: Int) -> Int? {
  if @stride < 1 { return none }
  (x, y) = (@column_at(i), @row_at(i))
  if y < @height and x < @width { y * @width + x } else { none }
}

// Which of its pixel's bytes byte i is.
pub spec fn Layout.channel_at(self, i: Int) -> Int {
  if @stride < 1 { 0 } else { i % @stride % @format.pixel_size }
}

// Whether the pixel at position i in a mask is in the patch.
pub spec fn Layout.has_pixel(self, patch: Patch, i: Int) -> Bool {
  @width >= 1
    and patch.x <= i % @width < patch.x + patch.width
    and patch.y <= i / @width < patch.y + patch.height
}

// Whether byte i is in a pixel of the patch.
pub spec fn Layout.has_byte(self, patch: Patch, i: Int) -> Bool {
  @stride >= 1
    and patch.x <= @column_at(i) < patch.x + patch.width
    and patch.y <= @row_at(i) < patch.y + patch.height
}

// Which of a patch's pixels has byte i, counting row by row.
pub spec fn Layout.place_in(self, patch: Patch, i: Int) -> Int? {
  claim if result is some(at) {
    patch.x + at % patch.width == @column_at(i) and patch.y + at / patch.width == @row_at(i)
  }

  if not @has_byte(patch, i) { return none }
  (@row_at(i) - patch.y) * patch.width + @column_at(i) - patch.x
}

// A pixel's bytes lie side by side, in the order of their channels.
pub proof fn bytes_of(layout: Layout, size: Size, x: Size, y: Size) {
  require layout.fits(size), layout.has(x, y)

  spec start = y * layout.stride + x * layout.format.pixel_size
  claim every i in 0..size {
    (start <= i < start + layout.format.pixel_size)
      == (layout.row_at(i) == y and layout.column_at(i) == x)
  }

  claim every i in start..start + layout.format.pixel_size { layout.channel_at(i) == i - start }
}

// Returns the bytes of row y, without its padding.
pub fn Layout.row(self, pixels: [u8], y: Int) -> [u8] {
  require @fits(pixels.size), 0 <= y < @height
  claim result.size == @width * @format.pixel_size

  start = y * @stride
  pixels[start..start + @width * @format.pixel_size]
}

// The whole picture.
pub fn Layout.area(self) -> Patch { Patch { x: 0, y: 0, width: @width, height: @height } }

// Grows a patch about its middle until it's at least `side` pixels each way, or fills the picture.
pub fn Layout.widened(self, patch: Patch, side: Size) -> Patch {
  require @contains(patch)
  claim @contains(result)

  width = min(max(patch.width, side), @width)
  height = min(max(patch.height, side), @height)
  x = (patch.x - (width - patch.width) / 2).clamp(0, @width - width)
  y = (patch.y - (height - patch.height) / 2).clamp(0, @height - height)
  Patch { x, y, width, height }
}

// This many rows are plenty for a median.
const max_measured_rows = 64

// Returns rows that are spread evenly over those of an area that have a wanted byte in `mask`.
pub fn Layout.rows_to_measure(
  self,
  area: Patch,
  mask: [u8],
  is_wanted: fn(u8) -> Bool,
) -> List<Int> {
  require @contains(area), mask.size == @width * @height
  claim every y in result { area.y <= y < area.y + area.height }

  var rows = List<Int>()
  for y in area.y..area.y + area.height {
    if mask.chunk(y, @width)[area.x..area.x + area.width].any(is_wanted) { rows.push(y) }
  }

  if rows.size <= max_measured_rows { return rows }
  List.filled_by(max_measured_rows, i => rows[i * rows.size / max_measured_rows])
}

pub inline fn Format.read(self, row: [u8], x: Int) -> Rgb {
  require 0 <= x < row.size / @pixel_size

  at = x * @pixel_size
  Rgb { red: row[at + @red_at], green: row[at + green_at], blue: row[at + @blue_at] }
}
