// Each player's points and joins, and a medal under each strip that has scored.
import ./art/sheet
import ./play
import ./rules/game { Game }
import ./rules/regions
import ./rules/score { Player, Strip }
import ./shown
import ./words

table goal_of(player: Player) -> Str {
  :anatomist   => "Links body to foot, for 3 points a leg"
  :illusionist => "Links sky to foot or body to ground, for 2 a leak"
}

// Who's playing this side.
fn seat_of(player: Player) -> Str {
  setup = play.contest.setup
  level = setup.rival
    else return if player == :illusionist { "First player" } else { "Second player" }
  if player == setup.side { "You" } else { level.label }
}

pub view Scoreboard() {
  <div class="scoreboard">
    <PlayerCard player={:illusionist}/>
    <PlayerCard player={:anatomist}/>
  </div>
}

view PlayerCard(player: Player) {
  live joins = shown.game.joins_left(player)

  <section
    class="player side-{player.name}"
    aria-label={player.title}
    aria-current={shown.game.to_move == player and not shown.game.is_over()}
  >
    <h2>{player.title} <small>{seat_of(player)}</small></h2>
    <p class="points">{shown.game.points(player)}</p>
    <p class="goal">{goal_of(player)}</p>
    <p class="tally">{words.tally(shown.game.strips(), player)}</p>
    <p class="joins">"{@joins.with_noun("join", "joins")} left"</p>
  </section>
}

pub view Medals(game: Game) {
  <ul class="medals" aria-label="Strips that have scored">
    for strip in game.strips() key strip.region {
      <li
        class="medal side-{strip.kind.player.name}"
        class.promised={not shown.game.strips().has(strip)}
        style.left="{100.0 * landing_of(game, strip) / sheet.width}%"
        aria-label={words.outcome(strip.kind)}
      >
        {strip.kind.points}
      </li>
    }
  </ul>
}

// The middle of the foot, or of the piece of ground, that a strip comes down to.
fn landing_of(game: Game, strip: Strip) -> F64 {
  gaps = regions.gaps_at_bottom(game.board.layout, strip.region)
  gaps.sum(gap => sheet.gap_x(gap)) / F64(gaps.size)
}
