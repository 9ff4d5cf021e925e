// The edges that a caller can ask to join, and the reasons that they may be refused.

// Says which edges of a map are joined.
pub type Wrap = left_right | top_bottom | all_edges

// Edges whose cells don't line up are `misaligned_edges` if there's an odd number of staggered rows
// or columns, and otherwise `offset_edges`. A hexagon of more than one cell has the last two cases.
pub type WrapError =
  | no_cells
  | unequal_edges
  | misaligned_edges
  | offset_edges
  | hexagon_needs_all_edges
  | hexagon_has_empty_rows

WrapError is Shown {
  fn text(self) -> Text {
    match self {
      :no_cells => "a shape with no cells has no edges to join"
      :unequal_edges => "the edges can't be joined, as the rows differ in length"
      :misaligned_edges => "the edges can't be joined, as their cells don't line up (an odd number of staggered rows or columns?)"
      :offset_edges => "the edges can't be joined, as their cells don't line up"
      :hexagon_needs_all_edges => "a hexagon only wraps with all its edges joined"
      :hexagon_has_empty_rows =>
        "a hexagon only wraps with all its edges joined, and with no empty row above or below it"
    }
  }
}
