// The buttons that lie over the picture, one for each space.
import ./art/sheet
import ./hand { PickButton }
import ./rules/grid { Space, columns, space_count }
import ./rules/tile { Tile }
import ./shown

// The one space that Tab stops at. The arrows reach the rest.
var cursor: Space = 0

fn move_cursor(event: KeyEvent) {
  column = @cursor % columns
  step = match event.key {
    "ArrowLeft" => if column > 0 { -1 } else { 0 }
    "ArrowRight" => if column < columns - 1 { 1 } else { 0 }
    "ArrowUp" => -columns
    "ArrowDown" => columns
    else => return
  }

  event.prevent_default()
  if Space.of(@cursor + step) is some(space) { Window.focus("space-{space}") }
}

pub view Spaces() {
  <div class="spaces" role="group" aria-label="Spaces" on.keydown={move_cursor(event)}>
    for space in 0..space_count { <SpaceButton space={space}/> }
  </div>
}

fn tile_at(space: Space) -> Tile? { shown.game.board.layout.tiles[space] }

fn label_of(space: Space) -> Text {
  name = grid.name_of(space)
  if tile_at(space) is some(tile) { "{name}: {tile.label}" } else { name }
}

// Where a space lies, in hundredths of the picture.
fn place_of(space: Space) -> sheet.Frame {
  frame = sheet.frame_of(space)
  sheet.Frame {
    x: 100.0 * frame.x / sheet.width,
    y: 100.0 * frame.y / sheet.height,
    width: 100.0 * frame.width / sheet.width,
    height: 100.0 * frame.height / sheet.height,
  }
}

view SpaceButton(space: Space) {
  live place = place_of(space)

  <PickButton
    pick={:space(space)}
    id="space-{space}"
    class="plain space"
    tabindex={if @cursor == space { 0 } else { -1 }}
    on.focusin={@cursor = space}
    class.empty-space={tile_at(space) is none}
    class.latest={shown.latest_move?.space == space}
    style.left="{@place.x}%"
    style.top="{@place.y}%"
    style.width="{@place.width}%"
    style.height="{@place.height}%"
    aria-label={label_of(space)}
  >
    if tile_at(space) is none { {grid.name_of(space)} }
  </PickButton>
}

// While looking back, the spaces can be read but not picked.
pub view PastSpaces() {
  <div class="spaces" role="group" aria-label="Spaces">
    for space in 0..space_count {
      place = place_of(space)
      <div
        class="space"
        role="img"
        class.suggested={shown.hint?.space == space}
        class.empty-space={tile_at(space) is none}
        class.latest={shown.latest_move?.space == space}
        style.left="{place.x}%"
        style.top="{place.y}%"
        style.width="{place.width}%"
        style.height="{place.height}%"
        aria-label={label_of(space)}
      >
        if tile_at(space) is none { {grid.name_of(space)} }
      </div>
    }
  </div>
}
