// The dialog that sets up a game.
import widgets/dialog
import ./hand
import ./links
import ./play
import ./rules/opponent { Level }
import ./rules/plate { Plate }
import ./rules/score { Player }
import ./words

pub view NewGame(on.close) {
  var setup = play.contest.setup

  // Tasks in hand.stet and links.stet do the first two of these when the games change. But starting
  // an empty game over one that's just like it changes nothing, so they wouldn't run.
  fn start() {
    hand.clear()
    links.forget_bad_link()
    play.start(@setup)
    on.close()
  }

  <dialog.Dialog class="new-game" aria-label="New game" on.close={on.close()}>
    <form on.submit={start()}>
      <h2>"New game"</h2>
      <fieldset>
        <legend>"The elephant has four stumps, and"</legend>
        for plate in Plate.all {
          <Choice
            group="plate"
            label={plate.label}
            is_chosen={@setup.plate == plate}
            on.choose={@setup.plate = plate}
          />
        }
      </fieldset>
      <fieldset>
        <legend>"Play against"</legend>
        for level in Level.all {
          <Choice
            group="rival"
            label={level.label}
            is_chosen={@setup.rival == level}
            on.choose={@setup.rival = level}
          />
        }
        <Choice
          group="rival"
          label="A friend"
          is_chosen={@setup.rival is none}
          on.choose={@setup.rival = none}
        />
      </fieldset>
      <fieldset disabled={@setup.rival is none}>
        <legend>"Play as"</legend>
        for side in [Player.illusionist, Player.anatomist] {
          <Choice
            group="side"
            label="The {side.title}"
            is_chosen={@setup.side == side}
            on.choose={@setup.side = side}
          />
        }
      </fieldset>
      <p>
        "The Illusionist places the first tile, and the Anatomist the last."
        if words.new_game_warning(play.session) is some(warning) { " {warning}" }
      </p>
      <footer>
        <button type="button" on.click={on.close()}>"Cancel"</button>
        <button class="primary">"Start"</button>
      </footer>
    </form>
  </dialog.Dialog>
}

view Choice(group: Literal, label: Str, is_chosen: Bool, on.choose) {
  <label>
    <input type="radio" name={group} checked={is_chosen} on.change={on.choose()}/>{label}
  </label>
}
