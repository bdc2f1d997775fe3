// Where things are in the picture, in the units of its viewBox.
import ../rules/grid

pub const width = 1000.0
pub const height = 800.0
pub const lane_width = 48.0
pub const row_height = 66.0

// The distance between one engraved line on a leg and the next.
pub const spacing = 5.5

pub const grid_top = 424.0
pub const grid_bottom = grid_top + row_height * F64(grid.rows)

pub fn lane_x(lane: Int) -> F64 { 318.0 + lane_width * F64(lane) }

pub fn seam_y(seam: Int) -> F64 { grid_top + row_height * F64(seam) }

pub fn gap_x(gap: Int) -> F64 { lane_x(gap) - lane_width / 2.0 }

pub data Frame { x: F64, y: F64, width: F64 = 2.0 * lane_width, height: F64 = row_height }

pub fn frame_of(space: grid.Space) -> Frame {
  Frame { x: gap_x(grid.lane_of(space, :left)), y: seam_y(grid.row_of(space)) }
}

pub fn margin_frame(row: grid.Row) -> Frame {
  Frame { x: gap_x(grid.margin_of(row)), y: seam_y(row), width: lane_width }
}

pub fn Frame.path(self) -> Text { "M{@x} {@y}h{@width}v{@height}h{-@width}Z" }
