// The sign's pixels, and which of them have failed.
import ./rejection { Rejection }

pub type Width = Int where 4 <= it <= 256
pub type Height = Int where 5 <= it <= 64

// A dead pixel never lights, and a stuck one is lit whenever the sign has power.
pub table Pixel | symbol: Str {
  ok            | "."
  dead          | "x"
  stuck         | "*"
}

// x and y are the top left pixel's column and row, counted from 0.
pub data Area { x: Int, y: Int, width: Int = 1, height: Int = 1 }

spec fn Area.has(self, x: Int, y: Int) -> Bool { @x <= x < @x + @width and @y <= y < @y + @height }

pub type Board { pub readonly width: Width, pub readonly height: Height, pixels: List<Pixel> }
  where pixels.size == width * height

pub fn Board.new(width: Width, height: Height) -> Board {
  Board { width, height, pixels: List.filled(width * height, Pixel.ok) }
}

pub fn Board.has(self, x: Int, y: Int) -> Bool { 0 <= x < @width and 0 <= y < @height }

pub fn Board.pixel(self, x: Int, y: Int) -> Pixel {
  require @has(x, y)

  @pixels[y * @width + x]
}

pub fn Board.is_stuck(self, x: Int, y: Int) -> Bool { @has(x, y) and @pixel(x, y) is :stuck }

pub fn Board.count(self, kind: Pixel) -> Int { @pixels.count(pixel => pixel == kind) }

pub fn Board.set(edit self, area: Area, kind: Pixel) {
  claim @width == old @width and @height == old @height
  claim succeeds
    == (0 <= area.x < area.x + area.width <= @width
      and 0 <= area.y < area.y + area.height <= @height)
  claim every x in 0..@width {
    every y in 0..@height {
      @pixel(x, y) == if succeeds and area.has(x, y) { kind } else { (old self).pixel(x, y) }
    }
  }

  is_inside = @has(area.x, area.y)
    and 1 <= area.width <= @width - area.x
    and 1 <= area.height <= @height - area.y
  if not is_inside {
    fail Rejection.bad_argument("an area within {@width} by {@height} pixels")
  }

  spec before = self
  for y in area.y..area.y + area.height {
    invariant every c in 0..@width {
      every r in 0..@height {
        @pixels[r * @width + c] == if r < y and area.has(c, r) { kind } else { before.pixel(c, r) }
      }
    }

    for x in area.x..area.x + area.width { @pixels[y * @width + x] = kind }
  }
}

// Returns a line of symbols for each row.
pub fn Board.fault_map(self) -> List<Text> {
  @pixels.chunks(@width).map(row => row.map(pixel => pixel.symbol).join(""))
}
