// How Many Legs: a game of finishing an impossible elephant.
import ./commentary { Commentary }
import ./ending { Ending }
import ./hand
import ./new_game { NewGame }
import ./picture { Picture }
import ./play
import ./scoreboard { Medals, Scoreboard }
import ./spaces { Spaces }
import ./tray { Tray }
import ./words

var is_setting_up = false

view Page() {
  <main class="light turn-{play.game.to_move.name}">
    <header>
      <h1>"How Many Legs"</h1>
      <p>"Take turns drawing the missing outlines. Is each strip a leg, or the gap between two?"</p>
    </header>
    <Scoreboard/>
    <Plate/>
    <Commentary/>
    if play.game.is_over() { <Ending/> } else { <Tray/> }
    <footer>
      <button disabled={not play.can_undo} on.click={play.undo()}>"Undo"</button>
      <button on.click={@is_setting_up = true}>"New game"</button>
    </footer>
    if @is_setting_up { <NewGame on.close={@is_setting_up = false}/> }
  </main>
}

view Plate() {
  <figure>
    <div class="sheet">
      <Picture
        layout={hand.preview.board.layout}
        is_finished={play.game.is_over()}
        description={words.description(play.game)}
      />
      if not play.game.is_over() { <Spaces/> }
      <Medals game={hand.preview}/>
    </div>
    <figcaption>{words.species(play.game)}</figcaption>
  </figure>
}
