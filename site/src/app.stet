// How Many Legs: a game of finishing an impossible elephant.
//
// The code's names differ from README.md's in two places. A `Game` is one position, and a `Contest`
// is a whole game, with its setup and its moves.
import worker
import widgets/shortcuts
import ./commands
import ./commentary { Commentary }
import ./copier { Copier, ToClipboard }
import ./ending { Ending }
import ./help { Help }
import ./hindsight
import ./links { CopyByHand }
import ./look_back { LookBack }
import ./new_game { NewGame }
import ./picture { Picture }
import ./play
import ./scoreboard { Medals, Scoreboard }
import ./settled { Settled }
import ./shown
import ./spaces { Spaces }
import ./tray { Tray }
import ./words
import ./worker_supply { BrowserWorkers, WorkerSupply }

with WorkerSupply = BrowserWorkers {}
with Copier = ToClipboard {}

// Any other use could wait for ever on a worker that never starts.
claim never uses worker.Workers except [worker_supply.work_out]

view Page() {
  var listener = shortcuts.Listener()

  // A key that's held acts only once, since there's no way to redo a run of Undos. Steps through
  // a finished game change nothing, so those go on.
  fn press(key: KeyEvent) {
    action = @listener.press(key, commands.all) else return
    if not key.repeat or action is :step(_) { commands.run(action) }
  }

  <main class="light turn-{shown.game.to_move.name}" on.keydown={press(event)}>
    <header>
      <h1>"How Many Legs"</h1>
      <p>"Take turns drawing the missing outlines. Is each strip a leg, or the gap between two?"</p>
    </header>
    <Scoreboard/>
    <Figure/>
    <Commentary/>
    <Settled/>
    if hindsight.is_open { <LookBack/> } else if play.game.is_over() { <Ending/> } else { <Tray/> }
    <Toolbar/>
    match commands.popup {
      some(:new_game) => <NewGame on.close={commands.close_popup()}/>
      some(:help) => <Help on.close={commands.close_popup()}/>
      none => {}
    }
    <CopyByHand/>
  </main>
}

view Toolbar() {
  <footer>
    <button disabled={not shown.can_hint} on.click={commands.run(:hint)}>"Hint"</button>
    <button disabled={not play.can_undo} on.click={commands.run(:undo)}>"Undo"</button>
    <button on.click={commands.run(:new_game)}>"New game"</button>
    <button on.click={links.copy_link()}>"Copy a link"</button>
    <button on.click={commands.run(:help)}>"How to play"</button>
  </footer>
}

// The picture, with what lies over it and its caption.
view Figure() {
  <figure>
    <div class="sheet">
      <Picture
        layout={shown.preview.board.layout}
        is_finished={shown.game.is_over()}
        description={words.description(shown.game)}
      />
      if hindsight.is_open or not play.game.is_over() { <Spaces/> }
      <Medals game={shown.preview}/>
    </div>
    <figcaption>{words.species(shown.game)}</figcaption>
  </figure>
}
