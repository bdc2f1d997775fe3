// What takes the tray's place when the picture is finished.
import browser
import ./art/print
import ./hindsight
import ./play
import ./rules/contest { Setup }
import ./words

pub view Ending() {
  <div class="ending">
    <h2>"How many legs?"</h2>
    <p class="answer">{words.answer(play.game)}</p>
    <div class="row">
      <button class="primary" on.click={play_again()}>
        if play.contest.setup.rival is none { "Play again" } else { "Play the other side" }
      </button>
      <button id="look-back" on.click={hindsight.open()}>"Look back"</button>
      <button on.click={save_print()}>"Save the print"</button>
    </div>
  </div>
}

fn play_again() {
  setup = play.contest.setup
  play.start(Setup { ..setup, side: setup.side.other() })
}

fn save_print() {
  svg = print.svg(play.game.board.layout, words.species(play.game), words.answer(play.game))
  Files.download(File([svg], "how-many-legs.svg", type: "image/svg+xml"))
}
