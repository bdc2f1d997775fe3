// The spaces that lie over the picture. They're buttons in play, and only labels while looking
// back.
import ./art/sheet
import ./hand { PickButton }
import ./hindsight
import ./rules/grid { Space, columns, space_count }
import ./shown

// The one space that Tab stops at. The arrows reach the rest.
var cursor: Space = 0

fn move_cursor(event: KeyEvent) {
  column = @cursor % columns
  step = match event.key {
    "ArrowLeft" => if column > 0 { -1 } else { 0 }
    "ArrowRight" => if column < columns - 1 { 1 } else { 0 }
    "ArrowUp" => -columns
    "ArrowDown" => columns
    else => return
  }

  event.prevent_default()
  if Space.of(@cursor + step) is some(space) { Window.focus("space-{space}") }
}

pub view Spaces() {
  <div class="spaces" role="group" aria-label="Spaces" on.keydown={move_cursor(event)}>
    for space in 0..space_count { <PlacedSpace space={space}/> }
  </div>
}

// Where a space lies, in hundredths of the picture.
fn place_of(space: Space) -> sheet.Frame {
  frame = sheet.frame_of(space)
  sheet.Frame {
    x: 100.0 * frame.x / sheet.width,
    y: 100.0 * frame.y / sheet.height,
    width: 100.0 * frame.width / sheet.width,
    height: 100.0 * frame.height / sheet.height,
  }
}

view PlacedSpace(space: Space) {
  live place = place_of(space)
  live tile = shown.game.board.layout.tiles[space]
  live name = grid.name_of(space)
  live label = if @tile is some(tile) { "{@name}: {tile.label}" } else { @name }
  live caption = if @tile is none { @name } else { "" }
  live classes: HtmlName = if @tile is none {
    "space empty-space"
  } else if shown.latest_move?.space == space {
    "space latest"
  } else {
    "space"
  }

  <div
    class="place"
    style.left="{@place.x}%"
    style.top="{@place.y}%"
    style.width="{@place.width}%"
    style.height="{@place.height}%"
  >
    if hindsight.is_open {
      <div
        role="img"
        class={@classes}
        class.hinted={shown.hint?.space == space}
        aria-label={@label}
      >
        {@caption}
      </div>
    } else {
      <PickButton
        pick={:space(space)}
        id="space-{space}"
        class={@classes}
        tabindex={if @cursor == space { 0 } else { -1 }}
        on.focusin={@cursor = space}
        aria-label={@label}
      >
        {@caption}
      </PickButton>
    }
  </div>
}
