// Tints each region by what it touches, as an engraving is colored by hand.
import ../rules/board { Layout }
import ../rules/grid { Gap, Row, Space, rows, space_count }
import ../rules/plate
import ../rules/regions { Patch, region_of }
import ../rules/score
import ./outlines { Outline }
import ./pen { Layer, Paint, Point }
import ./sheet

// Whether the top of a region is the body, and whether its bottom is a foot, as far as that's
// known. An island touches nothing.
table paint_between(is_body: Bool?, is_foot: Bool?) -> Paint {
  none        | none        => :island
  some(true)  | some(false) => :body_in_ground
  some(false) | some(true)  => :sky_in_foot
  some(true)  | _           => :hide
  _           | some(true)  => :hide
  _           | _           => :open_air
}

pub fn paint_of(layout: Layout, region: Patch) -> Paint {
  bottom = regions.gaps_at_bottom(layout, region).first()
  is_body: Bool? = if region.seam == 0 { plate.is_under_body(region.gap) } else { none }
  paint = paint_between(is_body, bottom.map(gap => layout.plate.is_over_foot(gap)))

  // Until the picture is finished, white says that a region touches nothing yet.
  if paint == :island and layout.tiles.has(none) { :paper } else { paint }
}

// A piece of a region that lies in one space or margin. One in an empty space is sure to be there,
// whichever tile comes, but it hasn't been drawn.
data Face { patch: Patch, path: Text, is_drawn: Bool }

// One layer for each region. An empty space is left white, unless a strip that has already scored
// passes along its side.
pub fn layers(layout: Layout) -> List<Layer> {
  scored = score.strips(layout).map(strip => strip.region)
  var paths = Map<Patch, Text>()
  for face in faces(layout) {
    region = region_of(layout, face.patch)
    if face.is_drawn or scored.has(region) { paths.get_or_insert(region, "").add(face.path) }
  }

  in_order = paths.keys().sorted_by(region => (region.seam, region.gap))
  [pen.filled(blank(layout), :paper)]
    + in_order.map(region => pen.filled(paths[region], paint_of(layout, region)))
}

// The paper under each space and margin that hasn't been drawn yet.
fn blank(layout: Layout) -> Text {
  var path = ""
  for space, tile in layout.tiles {
    if tile is none { path += sheet.frame_of(space).path() }
  }

  for row in 0..rows {
    if layout.crossing(row, grid.margin_of(row)) is none { path += sheet.margin_frame(row).path() }
  }

  path
}

fn faces(layout: Layout) -> List<Face> {
  List.filled_by(space_count, space => faces_of_space(layout, space)).flatten()
    + List.filled_by(rows, row => faces_of_margin(layout, row)).flatten()
}

fn faces_of_space(layout: Layout, space: Space) -> List<Face> {
  is_drawn = layout.tiles[space] is not none
  tile = layout.tiles[space] else :pair
  (left, right) = (outlines.outermost(space, tile, :left), outlines.outermost(space, tile, :right))
  lane = grid.lane_of(space, :left)
  var found = sides(left, right, lane, lane + 2, is_drawn)
  if is_drawn and left != right {
    found.push(Face { patch: patch_between(left, right), path: between(left, right), is_drawn })
  }

  found
}

fn faces_of_margin(layout: Layout, row: Row) -> List<Face> {
  lane = grid.margin_of(row)
  outline = Outline { row, from: lane, to: lane }
  sides(outline, outline, lane, lane + 1, layout.crossing(row, lane) is not none)
}

// What lies outside two outlines, out to the middle of the gap on either side.
fn sides(
  left: Outline,
  right: Outline,
  left_gap: Gap,
  right_gap: Gap,
  is_drawn: Bool,
) -> List<Face> {
  [
    Face { patch: Patch { seam: left.row, gap: left_gap }, path: beside(left, left_gap), is_drawn },
    Face {
      patch: Patch { seam: left.row, gap: right_gap },
      path: beside(right, right_gap),
      is_drawn,
    },
  ]
}

// A patch of the region between two neighboring outlines. If they fork, it's at their lower end.
pub fn patch_between(left: Outline, right: Outline) -> Patch {
  if left.from == right.from { return Patch { seam: left.row + 1, gap: left.to + 1 } }
  Patch { seam: left.row, gap: left.from + 1 }
}

fn beside(outline: Outline, gap: Gap) -> Text {
  "M{outlines.bend(outline.at(0.0), outline.at(1.0))}H{sheet.gap_x(gap)}V{sheet.seam_y(outline.row)}Z"
}

fn between(left: Outline, right: Outline) -> Text {
  "M{outlines.bend(left.at(0.0), left.at(1.0))}L{outlines.bend(right.at(1.0), right.at(0.0))}Z"
}
