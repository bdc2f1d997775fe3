// How Many Legs: a game of finishing an impossible elephant.
import widgets/shortcuts
import ./commands
import ./commentary { Commentary }
import ./ending { Ending }
import ./hand
import ./help { Help }
import ./new_game { NewGame }
import ./picture { Picture }
import ./play
import ./scoreboard { Medals, Scoreboard }
import ./settled { Settled }
import ./spaces { Spaces }
import ./tray { Tray }
import ./words
import ./worker_supply { AlwaysOpen, WorkerSupply }

with WorkerSupply = AlwaysOpen {}

view Page() {
  var listener = shortcuts.Listener()

  // A key that's held acts only once, since there's no way to redo a run of Undos.
  fn press(key: KeyEvent) {
    if @listener.press(key, commands.all) is some(action) and not key.repeat {
      commands.run(action)
    }
  }

  <main class="light turn-{play.game.to_move.name}" on.keydown={press(event)}>
    <header>
      <h1>"How Many Legs"</h1>
      <p>"Take turns drawing the missing outlines. Is each strip a leg, or the gap between two?"</p>
    </header>
    <Scoreboard/>
    <Plate/>
    <Commentary/>
    if play.game.is_over() { <Ending/> } else { <Tray/> }
    <Toolbar/>
    match commands.popup {
      some(:new_game) => <NewGame on.close={commands.close_popup()}/>
      some(:help) => <Help on.close={commands.close_popup()}/>
      none => {}
    }
  </main>
}

view Toolbar() {
  <footer>
    <button disabled={not play.can_move} on.click={commands.run(:hint)}>"Hint"</button>
    <button disabled={not play.can_undo} on.click={commands.run(:undo)}>"Undo"</button>
    <button on.click={commands.run(:new_game)}>"New game"</button>
    <button on.click={commands.run(:help)}>"How to play"</button>
  </footer>
}

view Plate() {
  <figure>
    <div class="sheet">
      <Picture
        layout={hand.preview.board.layout}
        is_finished={play.game.is_over()}
        description={words.description(play.game)}
      />
      if not play.game.is_over() { <Spaces/> }
      <Medals game={hand.preview}/>
      <Settled/>
    </div>
    <figcaption>{words.species(play.game)}</figcaption>
  </figure>
}
