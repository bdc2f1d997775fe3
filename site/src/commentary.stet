// The lines under the scores: what to do next, and what has just happened or would happen.
import ./hand
import ./hindsight { Judgment }
import ./links
import ./play
import ./rules/grid
import ./shown
import ./words

live whose_turn = if play.contest.setup.rival is none {
  "The {play.game.to_move.title}'s turn."
} else {
  "Your turn."
}

live prompt = match hand.held {
  _ if hindsight.is_open => "Tile {shown.tile_count} of {grid.space_count}"
  _ if play.game.is_over() => words.result(play.game, play.contest.setup)
  _ if play.is_rivals_turn => "The {play.game.to_move.title} is tracing the outlines…"
  _ if shown.is_finding_hint => "Looking for a good move…"
  _ if hand.tapped is not none => "Tap again to place it."
  _ if shown.hint is some(move) => "Try the marked tile at {grid.name_of(move.space)}."
  none => "{@whose_turn} Pick a dotted space."
  some(:space(space)) => "Now pick a tile for {grid.name_of(space)}."
  some(:tile(_)) => "Now pick a space for that tile."
}

fn verdict(judgment: Judgment) -> Text {
  match judgment {
    :too_early => "Too early to be sure."
    :pending => "Working out the best play…"
    :sure(winner, _) => words.verdict(winner)
    :finished => words.result(play.game, play.contest.setup)
  }
}

// What the latest move did, or else how to begin.
live report = match shown.latest_move {
  some(move) => words.report(play.contest.game_after(shown.tile_count - 1), move)
  none => "Each tile carries the outlines through one space. Fill all 24, and count the legs."
}

// In play the prompt tells of a hint. While looking back it counts the tiles, so this line does.
live news = match hand.trial {
  _ if hindsight.is_open and shown.is_finding_hint => "Looking for a good move…"
  _ if hindsight.is_open and shown.hint is some(move) => "Hint: {words.forecast(shown.game, move)}"
  _ if not hand.complaint.is_empty() => hand.complaint
  some(move) => words.forecast(play.game, move)
  none => @report
}

pub view Commentary() {
  <div class="commentary" class.looking-back={hindsight.is_open} role="status">
    <p class="prompt" class.result={play.game.is_over() and not hindsight.is_open}>{@prompt}</p>
    if hindsight.judgment is some(judgment) {
      <p class="verdict">{verdict(judgment)}</p>
      if judgment is :sure(_, some(slip)) { <p class="slip">{words.slip(slip)}</p> }
    }
    <p class="news" class.complaint={not hand.complaint.is_empty()}>{@news}</p>
    <div class="notes">
      if links.is_bad { <p class="link-news">"That link isn't a game."</p> }
      if play.session.undo_brings_back_a_game() {
        <p class="last-game">"Undo brings back your last game."</p>
      }
      if links.is_copied { <p class="link-news">"Link copied."</p> }
    </div>
  </div>
}
