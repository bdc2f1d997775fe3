// What takes the ending's place while looking back.
import ./commands
import ./hindsight { Step }
import ./play
import ./shown

table label_of(step: Step) -> Str {
  :first   => "First"
  :back    => "Back"
  :forward => "Forward"
  :last    => "Last"
}

pub view LookBack() {
  <div class="look-back" role="group" aria-label="Looking back">
    for step in Step.all {
      // A button that was really disabled would lose the focus at either end of the game.
      <button
        aria-disabled={hindsight.count_after(step) is none}
        autofocus={step == :back}
        on.click={hindsight.take_step(step)}
      >
        {label_of(step)}
      </button>
    }
    <button
      class="long primary"
      disabled={not hindsight.is_unfinished}
      on.click={play.play_on_from(shown.tile_count)}
    >
      "Play on from here"
    </button>
    <button class="long" on.click={commands.run(:stop_looking)}>"Close"</button>
  </div>
}
