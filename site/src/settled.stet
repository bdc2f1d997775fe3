// Says when the score can no longer change, and offers to place the rest of the tiles.
import ./play
import ./rules/foresight { tiles_to_be_sure }
import ./rules/game { Game }
import ./rules/score { Totals }
import ./words
import ./worker_supply

// The latest answer is kept with its position, so that it can't be shown for another.
var found: (Game, Totals)? = none

live is_wanted = play.can_move and play.contest.moves.size >= tiles_to_be_sure

live final_score: Totals? = match @found {
  some((game, totals)) if @is_wanted and game == play.game => totals
  else => none
}

task look_ahead {
  run while @is_wanted
  restart on play.game

  game = play.game
  totals = await worker_supply.work_out(() => foresight.settled_score(game)) else return
  @found = (game, totals)
}

pub view Settled() {
  <div class="offer" role="status">
    if @final_score is some(totals) {
      <div class="settled">
        <p>{words.settled(totals)}</p>
        <button class="primary" on.click={play.finish()}>"Finish the picture"</button>
      </div>
    }
  </div>
}
