// Dense storage for maps of hexagonal cells. README.md has a tour.

pub module

import ./src/hex

pub type Hex = hex.Hex
pub type Direction = hex.Direction
pub type Axis = hex.Axis
