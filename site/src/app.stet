// How Many Legs: a game of finishing an impossible elephant.
import ./hand
import ./picture { Picture }
import ./play
import ./rules/grid
import ./scoreboard { Medals, Scoreboard }
import ./spaces { Spaces }
import ./tray { Tray }
import ./words

live prompt = match hand.held {
  none => "The {play.game.to_move.title}'s turn. Pick a dotted space."
  some(:space(space)) => "Now pick a tile for {grid.name_of(space)}."
  some(:tile(_)) => "Now pick a space for that tile."
}

view Page() {
  <main class="light turn-{play.game.to_move.name}">
    <header>
      <h1>"How Many Legs"</h1>
      <p>"Take turns drawing the missing outlines. Is each strip a leg, or the gap between two?"</p>
    </header>
    <Scoreboard/>
    <Plate/>
    <div class="commentary" role="status">
      if not play.game.is_over() { <p class="prompt">{@prompt}</p> }
      <p class="news" class.complaint={not hand.complaint.is_empty()}>
        {if hand.complaint.is_empty() { play.news } else { hand.complaint }}
      </p>
    </div>
    if not play.game.is_over() { <Tray/> }
  </main>
}

view Plate() {
  <figure>
    <div class="sheet">
      <Picture
        layout={play.game.board.layout}
        is_finished={play.game.is_over()}
        description={words.description(play.game)}
      />
      if not play.game.is_over() { <Spaces/> }
      <Medals game={play.game}/>
    </div>
  </figure>
}
