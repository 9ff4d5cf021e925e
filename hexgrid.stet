// Dense storage for maps of hexagonal cells. README.md has a tour.

pub module

import ./src/edges
import ./src/grid
import ./src/hex
import ./src/layout
import ./src/mesh
import ./src/region
import ./src/rows
import ./src/ruler
import ./src/shape
import ./src/stagger

pub type Hex = hex.Hex
pub type Direction = hex.Direction
pub type Axis = hex.Axis
pub type Stagger = stagger.Stagger
pub type Staggered = stagger.Staggered

pub type Shape = shape.Shape
pub type Pointing = shape.Pointing
pub type Row = rows.Row
pub type ShapeError = rows.ShapeError
pub type OffMap = shape.OffMap
pub type Wrap = edges.Wrap
pub type WrapError = edges.WrapError

pub type Grid<T: Owned> = grid.Grid<T>
pub type WrongCount = grid.WrongCount
pub type Region<T: Owned> = region.Region<T>
pub type Offset = region.Offset
pub type Unwritten = grid.Unwritten

pub type Point = layout.Point
pub type Bounds = layout.Bounds
pub type Layout = layout.Layout
pub type Tops = mesh.Tops
pub type LayoutError = ruler.LayoutError
pub type Unbinned = grid.Unbinned
pub type BoxError = shape.BoxError
pub type CircleError = shape.CircleError
