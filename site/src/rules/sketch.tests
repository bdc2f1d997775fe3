// A plain model of the picture, drawn in characters, which shares no code with the rules. It has a
// column for each gap and each lane in turn, and three lines for each row of spaces:
//
//     s#BBB#s#BBB#sss#BBB#s#BBB#s     s is sky, and B the body
//      #   # # ??? ??? ??? ??? #      # is an outline
//      ### ### ??? ??? ??? ??? #      ? is where one may yet go
//        # #   ??? ??? ??? ??? #
//     …
//     ggg#FFF#ggg#FFF#ggg#FFF#ggg     g is ground, and F a foot
import ./board { Layout }
import ./plate { Plate }
import ./tile { Tile }

pub const width = 27
pub const height = 14

const body = "s#BBB#s#BBB#sss#BBB#s#BBB#s"

table feet(plate: Plate) -> Str {
  :three_feet => "ggg#FFF#ggg#FFF#ggg#FFF#ggg"
  :four_feet  => "ggg#FFF#g#FFF#g#FFF#g#FFF#g"
  :five_feet  => "g#FFF#g#F#g#FFF#g#F#g#FFF#g"
}

// A space's three lines, one after another.
table face(tile: Tile?) -> Str {
  none                  => "???,???,???"
  some(:straight_left)  => "#  ,#  ,#  "
  some(:pair)           => "# #,# #,# #"
  some(:straight_right) => "  #,  #,  #"
  some(:bend_left)      => "  #,###,#  "
  some(:bend_right)     => "#  ,###,  #"
  some(:merge_left)     => "# #,###,#  "
  some(:merge_right)    => "# #,###,  #"
  some(:fork_left)      => "#  ,###,# #"
  some(:fork_right)     => "  #,###,# #"
}

pub data Cell { x: Int, y: Int }

// The top left of a space's face.
fn corner(space: Int) -> Cell {
  Cell { x: 1 + 4 * (space % 6) + 2 * (space / 6 % 2), y: 1 + 3 * (space / 6) }
}

pub type Sketch { marks: List<u8> }

pub fn Sketch.new(layout: Layout) -> Sketch {
  var sketch = Sketch { marks: concat([body, " ".repeat(12 * width), feet(layout.plate)]) }
  for space, tile in layout.tiles {
    Cell { x, y } = corner(space)
    for down in 0..3 {
      for across in 0..3 {
        sketch.set(x + across, y + down, face(tile)[4 * down + across])
      }
    }
  }

  // A margin carries on whatever has come to either of its ends.
  for row in 0..4 {
    (x, y) = (if row % 2 == 0 { width - 2 } else { 1 }, 1 + 3 * row)
    ends = [sketch.at(x, y - 1), sketch.at(x, y + 3)]
    mark: u8 = if ends.has('#') { '#' } else if ends.all(end => end == '?') { '?' } else { ' ' }
    for down in 0..3 { sketch.set(x, y + down, mark) }
  }

  sketch
}

pub fn Sketch.at(self, x: Int, y: Int) -> u8 { @marks[y * width + x] }

fn Sketch.set(edit self, x: Int, y: Int, mark: u8) { @marks[y * width + x] = mark }

// Its cells, and the marks on them.
pub data Region { cells: List<Cell> = [], marks: Set<u8> = Set() }

// "leg", "sky_in_foot" or "body_in_ground", as often as the region is any of those.
pub fn Region.strip_kinds(self) -> List<Text> {
  var found = List<Text>()
  if @marks.has('B') and @marks.has('F') { found.push("leg") }
  if @marks.has('s') and @marks.has('F') { found.push("sky_in_foot") }
  if @marks.has('B') and @marks.has('g') { found.push("body_in_ground") }
  found
}

// Floods each region in turn. Those that reach the bottom come first, from left to right.
pub fn Sketch.regions(self) -> List<Region> {
  var rest = copy self, found = List<Region>()
  for y in reverse 0..height {
    for x in 0..width {
      region = rest.flood(Cell { x, y })
      if not region.cells.is_empty() { found.push(region) }
    }
  }

  found
}

// Inks over the region that a cell is in, and returns it.
fn Sketch.flood(edit self, start: Cell) -> Region {
  var region = Region {}, waiting: List<Cell> = [start]
  while waiting.pop() is some(cell) {
    Cell { x, y } = cell
    if not (0 <= x < width and 0 <= y < height) or @at(x, y) is '#' | '?' { continue }
    region.cells.push(cell)
    region.marks.add(@at(x, y))
    @set(x, y, '#')
    waiting.extend([
      Cell { x: x - 1, y },
      Cell { x: x + 1, y },
      Cell { x, y: y - 1 },
      Cell { x, y: y + 1 },
    ])
  }

  region
}

pub fn Sketch.strip_kinds(self) -> List<Text> {
  @regions().flat_map(region => region.strip_kinds())
}

pub fn Sketch.legs_and_leaks(self) -> (Int, Int) {
  kinds = @strip_kinds()
  (kinds.count(it => it == "leg"), kinds.count(it => it != "leg"))
}

// For each corner of a space, the mark just over or under it, and the mark that a tile has there.
fn Sketch.borders(self, space: Int, tile: Tile?) -> List<(u8, u8)> {
  Cell { x, y } = corner(space)
  own = face(tile)
  [
    (@at(x, y - 1), own[0]),
    (@at(x + 2, y - 1), own[2]),
    (@at(x, y + 3), own[8]),
    (@at(x + 2, y + 3), own[10]),
  ]
}

pub fn Sketch.is_reached(self, space: Int) -> Bool {
  @borders(space, none).any(((beyond, _)) => beyond == '#')
}

pub fn Sketch.fits(self, space: Int, tile: Tile) -> Bool {
  @borders(space, tile).all(((beyond, own)) => beyond == '?' or (beyond == '#') == (own == '#'))
}
