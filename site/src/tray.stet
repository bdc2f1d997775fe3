// The nine tiles to choose from.
import ./art/outlines
import ./art/pen
import ./art/sheet
import ./art/washes
import ./hand { PickButton }
import ./picture { Layers }
import ./play
import ./rules/tile { Tile }

pub view Tray() {
  <div class="tray" role="group" aria-label="Tiles">
    <h2>"Continue or bend"</h2>
    <div class="tiles">
      for tile in Tile.all if not tile.is_join() { <TileButton tile={tile}/> }
    </div>
    <h2>"Join"</h2>
    <div class="tiles">
      for tile in Tile.all if tile.is_join() { <TileButton tile={tile}/> }
    </div>
  </div>
}

// Once a space has been picked, each tile that fits is tinted as it would be there.
view TileButton(tile: Tile) {
  live space = hand.held_space else 0
  live frame = sheet.frame_of(@space)
  live outcome = play.game.after(try hand.move_with(:tile(tile)))

  <PickButton
    pick={:tile(tile)}
    class="tile"
    aria-label={tile.label}
    aria-keyshortcuts="{Int(tile) + 1}"
  >
    <svg viewBox="{@frame.x} {@frame.y} {@frame.width} {@frame.height}" aria-hidden="true">
      if @outcome is some(game) { <Layers layers={washes.layers(game.board.layout)}/> }
      <Layers layers={[pen.line(outlines.path_of(outlines.of_tile(@space, tile)), 4.0)]}/>
    </svg>
    <span class="digit" aria-hidden="true">{Int(tile) + 1}</span>
  </PickButton>
}
