// The dialog that explains the game.
import widgets/dialog
import widgets/shortcuts
import ./art/print
import ./art/sheet
import ./commands
import ./picture { Layers }
import ./rules/board { Layout }
import ./rules/tile { Tile }

// From the left: a stump that's pinched off, four leaks and a leg.
const example_tiles: [Tile?; 24] = [
  :bend_right, :pair, :straight_right, :straight_right, :straight_right, :straight_left,
  :merge_left, :straight_left, :straight_left, :straight_left, :pair, :straight_right,
  :straight_right, :straight_right, :straight_right, :straight_right, :straight_right,
  :straight_left, :straight_left, :straight_left, :straight_left, :straight_left, :merge_left,
  :bend_left,
]

const example = Layout { plate: :three_feet, tiles: example_tiles }

data Label { key letter: Text, lane: Int, y: Int }

const labels = [
  Label { letter: "A", lane: 2, y: 620 },
  Label { letter: "B", lane: 4, y: 620 },
  Label { letter: "C", lane: 11, y: 540 },
  Label { letter: "D", lane: 1, y: 430 },
]

pub view Help(on.close) {
  <dialog.Dialog class="help" aria-label="How to play" on.close={on.close()}>
    <h2 tabindex="-1" autofocus>"How to play"</h2>
    <p>
      "Take turns filling the spaces with tiles. The outlines divide the picture into strips, and each strip scores once, by what it touches, whoever drew it."
    </p>
    <Example/>
    <ol type="A">
      <li class="side-illusionist"><b>"Sky leaks into a foot."</b>" 2 to the Illusionist."</li>
      <li class="side-illusionist">
        <b>"Body drains into the ground."</b>" 2 to the Illusionist."
      </li>
      <li class="side-anatomist"><b>"Body meets foot,"</b>" in a true leg. 3 to the Anatomist."</li>
      <li><b>"Pinched off by a join."</b>" Nobody scores."</li>
    </ol>
    <h3>"Placing a tile"</h3>
    <ul>
      <li>"It has to extend an outline, and meet all the others around it."</li>
      <li>"It has to leave every empty space with a tile that fits."</li>
      <li>
        "You have two joins, each of which merges or forks outlines. A join is free in a space where nothing else would go."
      </li>
    </ul>
    <p>
      "Watch the tints. Tan meeting tan makes a leg, and tan meeting open air makes a leak. One join can swap the legs and the gaps right across the picture."
    </p>
    <h3>"Finishing"</h3>
    <p>
      "The score is settled once every legal way of filling the board gives the same final points. From ten tiles on, the page says so on your turn, and “Finish the picture” places the rest for you. One Undo takes them all back."
    </p>
    <h3>"Looking back"</h3>
    <ul>
      <li>"When a game is over, “Look back” steps through it, and changes nothing."</li>
      <li>
        "From ten tiles on, it says who wins with best play. A slip is a tile that made that worse for its player, and you're told of one that wouldn't have."
      </li>
      <li>"Hint shows a move for whoever was to play."</li>
      <li>
        "“Play on from here” starts a new game from that position. Undo stops there, and then brings back the game that you played."
      </li>
    </ul>
    <h3>"Links"</h3>
    <ul>
      <li>
        "“Copy a link” copies the position that you're looking at, so that you can show it to a friend, set a puzzle, or play by message."
      </li>
      <li>
        "Opening a link starts a game between two people from that position. Undo stops there, and then brings back the game that you were playing. Your own game stays behind a friend's, however many links you answer."
      </li>
      <li>
        "You can type one. After this page's address, "
        <code>"?game=4-A15-A22"</code>
        " is four feet, then tile 5 at A1, then tile 2 at A2. The tiles are numbered 1 to 9 in the tray's order, and small letters work too."
      </li>
    </ul>
    <h3 class="wide-only">"Keys"</h3>
    <p class="wide-only">
      "The arrows move among the spaces, Enter picks one, and 1 to 9 pick a tile. While you look back, the left and right arrows step, and Esc closes it."
    </p>
    <shortcuts.Sheet class="wide-only" commands={commands.general}/>
    <footer><button class="primary" on.click={on.close()}>"Back to the game"</button></footer>
  </dialog.Dialog>
}

view Example() {
  live layers = print.layers(example)

  <svg
    viewBox="230 380 740 400"
    role="img"
    aria-label="The legs of a finished elephant, lettered as in the list below"
  >
    <Layers layers={@layers}/>
    for label in labels {
      <g transform="translate({sheet.lane_x(label.lane)} {label.y})">
        <circle r="19"/>
        <text y="9">{label.letter}</text>
      </g>
    }
  </svg>
}
