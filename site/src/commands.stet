// What the toolbar and the keyboard can do, and which of the two dialogs that they open is showing.
// The page's third dialog, for copying a link by hand, is kept in links.stet.
import widgets/shortcuts
import ./hand
import ./hindsight { Step }
import ./play
import ./rules/tile { Tile }
import ./shown

pub type Action = hint | undo | new_game | help | put_down | pick(Tile) | step(Step) | stop_looking
pub type Popup = new_game | help

pub var popup: Popup? = none

pub const general: List<shortcuts.Command<Action>> = [
  shortcuts.Command { id: :hint, label: "Hint", keys: "h" },
  shortcuts.Command { id: :undo, label: "Undo", keys: "u" },
  shortcuts.Command { id: :new_game, label: "New game", keys: "n" },
  shortcuts.Command { id: :help, label: "How to play", keys: "?" },
  shortcuts.Command { id: :put_down, label: "Drop what's picked", keys: "escape" },
]

live picks = Tile.all.map(tile => {
  shortcuts.Command { id: Action.pick(tile), label: tile.label, keys: "{Int(tile) + 1}" }
})

const looking_back: List<shortcuts.Command<Action>> = [
  shortcuts.Command { id: :step(:back), label: "Back", keys: "left" },
  shortcuts.Command { id: :step(:forward), label: "Forward", keys: "right" },
  shortcuts.Command { id: :stop_looking, label: "Close", keys: "escape" },
]

// The earlier of two commands gets a key that both want.
pub live all = if hindsight.is_open { looking_back + general } else { general + @picks }

pub fn run(action: Action) {
  match action {
    :hint => shown.find_hint()
    :undo => play.undo()
    :new_game => @popup = :new_game
    :help => @popup = :help
    :put_down => hand.clear()
    :pick(tile) => hand.choose(:tile(tile))
    :step(step) => hindsight.take_step(step)
    :stop_looking => {
      hindsight.close()
      Window.focus("look-back")
    }
  }
}

pub fn close_popup() { @popup = none }
