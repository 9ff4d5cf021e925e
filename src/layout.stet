// Where the cells are drawn, in floating-point coordinates whose y grows downward.

import ./hex { Direction, Hex, steps_between }
import ./mesh { Node, Spot, Tops }
import ./ruler { LayoutError, Ruler }

pub data Point { x: F64, y: F64 }

Point is Shown {
  fn text(self) -> Text { "({@x}, {@y})" }
}

pub fn Point.new(x: F64, y: F64) -> Point { Point { x, y } }

// A box, by its least x and y and its greatest. Its border is part of it.
pub data Bounds { least: Point, greatest: Point }

pub fn Bounds.new(least: Point, greatest: Point) -> Bounds { Bounds { least, greatest } }

// Returns the smallest box around this one and a point.
internal fn Bounds.including(self, point: Point) -> Bounds {
  Bounds {
    least: Point(min(@least.x, point.x), min(@least.y, point.y)),
    greatest: Point(max(@greatest.x, point.x), max(@greatest.y, point.y)),
  }
}

pub type Layout { pub readonly tops: Tops, x: Ruler, y: Ruler }
  claim (@x.ticks_per_cell, @y.ticks_per_cell) == @tops.ticks()

Layout is Equal

// Takes the width and the height of one cell, and the center of cell (0, 0).
pub fn Layout.new(tops: Tops, width: F64, height: F64, origin: Point = Point(0.0, 0.0)) -> Layout
    fails LayoutError {
  (across, down) = tops.ticks()
  Layout { tops, x: Ruler(origin.x, width, across), y: Ruler(origin.y, height, down) }
}

// Makes a layout of regular hexagons, from the length of a side.
pub fn Layout.regular(tops: Tops, side: F64, origin: Point = Point(0.0, 0.0)) -> Layout
    fails LayoutError {
  short = side * 3.0.sqrt()
  long = side * 2.0
  match tops {
    :pointed => Layout(tops, short, long, origin)
    :flat => Layout(tops, long, short, origin)
  }
}

pub fn Layout.width(self) -> F64 { @x.cell_size }

pub fn Layout.height(self) -> F64 { @y.cell_size }

pub fn Layout.origin(self) -> Point { Point(@x.origin, @y.origin) }

pub fn Layout.center(self, cell: Hex) -> Point { @point_at(@tops.center(cell)) }

// Returns a cell's corners clockwise, from the top if it's pointed and from the right if it's flat.
// They aren't measured from the center, since cells that share one would then round it differently.
pub fn Layout.corners(self, cell: Hex) -> [Point; 6] {
  [a, b, c, d, e, f] = @tops.corners(cell)
  [@point_at(a), @point_at(b), @point_at(c), @point_at(d), @point_at(e), @point_at(f)]
}

// Returns the cell of the plane whose hexagon contains a point, or none if the point is unusable.
// On an edge or a corner, it takes the greater r, and then the greater q.
pub fn Layout.cell_under(self, point: Point) -> Hex? {
  claim never panics
  claim (result is none) == (@spot_at(point) is none)
  claim if result is some(cell) and @spot_at(point) is some(spot) {
    @tops.contains(cell, spot) and every other: Hex {
      if @tops.contains(other, spot) { (other.r, other.q) <= (cell.r, cell.q) }
    }
  }

  @tops.cell_at(try @spot_at(point))
}

internal fn Layout.spot_at(self, point: Point) -> Spot? {
  Spot { x: try @x.mark(point.x), y: try @y.mark(point.y) }
}

// Returns the direction in which an offset is drawn, with a length of 1.
internal fn Layout.heading(self, offset: Hex) -> Point {
  node = @tops.center(offset)
  (x, y) = (@x.length(node.x), @y.length(node.y))
  length = x.hypot(y)
  Point(x / length, y / length)
}

fn Layout.point_at(self, node: Node) -> Point {
  Point(@x.coordinate(node.x), @y.coordinate(node.y))
}

// Whether a point is inside a box or on its border.
pub spec fn Bounds.has(self, point: Point) -> Bool {
  @least.x <= point.x <= @greatest.x and @least.y <= point.y <= @greatest.y
}

internal proof fn Layout.keeps_in_box(self, box: Bounds, point: Point) {
  require box.has(point)

  claim if @spot_at(box.least) is some(least) and @spot_at(box.greatest) is some(greatest) {
    @spot_at(point) is some(spot)
      and least.x <= spot.x <= greatest.x
      and least.y <= spot.y <= greatest.y
  }

  @x.keeps_order(box.least.x, point.x, box.greatest.x)
  @y.keeps_order(box.least.y, point.y, box.greatest.y)  // Each axis is rounded by itself.
}

pub proof fn neighbors_share_two_corners_exactly(layout: Layout, cell: Hex, direction: Direction) {
  // The edge that faces a direction starts at this corner, and the neighbor has it in reverse.
  spec first = Int(direction) + if layout.tops is :pointed { 1 } else { 0 }
  spec mine = layout.corners(cell)
  spec theirs = layout.corners(cell.step(direction))

  claim identical(mine[first % 6], theirs[(first + 4) % 6])
  claim identical(mine[(first + 1) % 6], theirs[(first + 3) % 6])
}

pub proof fn a_center_lies_in_its_cell(layout: Layout, cell: Hex) {
  require 1e-30 <= layout.width() <= 1e30, 1e-30 <= layout.height() <= 1e30
  require steps_between(Hex(0, 0), cell) < 1_000_000_000_000

  claim layout.cell_under(layout.center(cell)) == cell

  layout.x.finds_a_tick_again(Int(layout.tops.center(cell).x))
  layout.y.finds_a_tick_again(Int(layout.tops.center(cell).y))
}
