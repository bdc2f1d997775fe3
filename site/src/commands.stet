// What the toolbar and the keyboard can do, and which dialog is open.
import widgets/shortcuts
import ./hand
import ./play
import ./rules/tile { Tile }

pub type Action = hint | undo | new_game | help | put_down | pick(Tile)
pub type Popup = new_game | help

pub var popup: Popup? = none

pub const general: List<shortcuts.Command<Action>> = [
  shortcuts.Command { id: :hint, label: "Hint", keys: "h" },
  shortcuts.Command { id: :undo, label: "Undo", keys: "u" },
  shortcuts.Command { id: :new_game, label: "New game", keys: "n" },
  shortcuts.Command { id: :help, label: "How to play", keys: "?" },
  shortcuts.Command { id: :put_down, label: "Drop what's picked", keys: "escape" },
]

pub live all = general + Tile.all.map(tile => {
  shortcuts.Command { id: Action.pick(tile), label: tile.label, keys: "{Int(tile) + 1}" }
})

pub fn run(action: Action) {
  match action {
    :hint => hand.suggest()
    :undo => play.undo()
    :new_game => @popup = :new_game
    :help => @popup = :help
    :put_down => hand.clear()
    :pick(tile) => hand.choose(:tile(tile))
  }
}

pub fn close_popup() { @popup = none }
