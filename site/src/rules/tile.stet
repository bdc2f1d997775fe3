// The nine tiles. A tile is two lanes wide, and its outlines run from its top edge to its bottom.

pub type Side = left | right

// Which of a tile's two lanes have an outline at one of its edges. There's always at least one, so
// no outline can stop dead, turn back or begin from nothing.
pub type Edge = left | right | both

pub table Edge.has(self, side: Side) -> Bool {
  :both  | _      => true
  :left  | :left  => true
  :right | :right => true
  _      | _      => false
}

// The lane that has no outline, if there is one.
pub table Edge.bare_side(self) -> Side? {
  :left  => :right
  :right => :left
  :both  => none
}

pub table Tile   | top: Edge | bottom: Edge | label: Str {
  straight_left  | :left     | :left        | "Continue on the left"
  pair           | :both     | :both        | "Continue both"
  straight_right | :right    | :right       | "Continue on the right"
  bend_left      | :right    | :left        | "Bend left"
  bend_right     | :left     | :right       | "Bend right"
  merge_left     | :both     | :left        | "Merge to the left"
  merge_right    | :both     | :right       | "Merge to the right"
  fork_left      | :left     | :both        | "Fork from the left"
  fork_right     | :right    | :both        | "Fork from the right"
}

// In a join, two outlines become one, or one becomes two.
pub fn Tile.is_join(self) -> Bool { (@top == :both) != (@bottom == :both) }

// There's a tile for every pair of edges.
pub fn Tile.between(top: Edge, bottom: Edge) -> Tile {
  claim result.top == top and result.bottom == bottom

  match (top, bottom) {
    (:left, :left) => :straight_left
    (:left, :right) => :bend_right
    (:left, :both) => :fork_left
    (:right, :left) => :bend_left
    (:right, :right) => :straight_right
    (:right, :both) => :fork_right
    (:both, :left) => :merge_left
    (:both, :right) => :merge_right
    (:both, :both) => :pair
  }
}

expect Tile.all.filter(tile => tile.is_join()).map(tile => tile.name).join(" ")
  == "merge_left merge_right fork_left fork_right"
