// The buttons that lie over the picture, one for each space.
import ./art/sheet
import ./hand { PickButton }
import ./play
import ./rules/grid { Space, columns, space_count }

// The one space that Tab stops at. The arrows reach the rest.
var cursor: Space = 0

fn move_cursor(event: KeyEvent) {
  column = @cursor % columns
  step = match event.key {
    "ArrowLeft" => if column > 0 { -1 } else { 0 }
    "ArrowRight" => if column < columns - 1 { 1 } else { 0 }
    "ArrowUp" => -columns
    "ArrowDown" => columns
    else => return
  }

  event.prevent_default()
  if Space.of(@cursor + step) is some(space) { Window.focus("space-{space}") }
}

pub view Spaces() {
  <div class="spaces" role="group" aria-label="Spaces" on.keydown={move_cursor(event)}>
    for space in 0..space_count { <SpaceButton space={space}/> }
  </div>
}

view SpaceButton(space: Space) {
  live frame = sheet.frame_of(space)
  live tile = play.game.board.layout.tiles[space]

  <PickButton
    pick={:space(space)}
    id="space-{space}"
    class="plain space"
    tabindex={if @cursor == space { 0 } else { -1 }}
    on.focusin={@cursor = space}
    class.empty-space={@tile is none}
    class.latest={play.last_move?.space == space}
    style.left="{100.0 * @frame.x / sheet.width}%"
    style.top="{100.0 * @frame.y / sheet.height}%"
    style.width="{100.0 * @frame.width / sheet.width}%"
    style.height="{100.0 * @frame.height / sheet.height}%"
    aria-label={
      if @tile is some(tile) { "{grid.name_of(space)}: {tile.label}" } else { grid.name_of(space) }
    }
  >
    if @tile is none { {grid.name_of(space)} }
  </PickButton>
}
