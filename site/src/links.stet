// Copying a link to a position, and opening one.
import browser
import router
import widgets/dialog
import ./copier { Copier }
import ./play
import ./rules/link
import ./rules/session { Session }
import ./shown

live shown_code = link.code_of(play.contest.setup.plate, play.contest.moves[..shown.tile_count])

// The code is kept, so that a copy that ends late can't be reported for another position.
var copied: Text? = none

pub live is_copied = @copied == @shown_code

// A link that the browser wouldn't copy. Its dialog isn't one of commands.stet's, since the refusal
// may come after another dialog has been opened, and mustn't close that.
var uncopied: Text? = none

pub action copy_link() {
  restart if running

  claim never uses Storage

  code = @shown_code
  address = "{own_address()}?game={code}"
  @copied = none
  if await Copier.write(address) is :copied { @copied = code } else { @uncopied = address }
}

// It stays forgotten, even if the position comes back.
task forget_copy {
  restart on @is_copied, @copied

  if not @is_copied { @copied = none }
}

pub view CopyByHand() {
  if @uncopied is some(address) {
    <dialog.Dialog aria-label="Copy a link" on.close={@uncopied = none}>
      <h2>"Copy a link"</h2>
      <label>
        "This browser wouldn't copy the link, so here it is to copy by hand."
        <textarea readonly autofocus value={address} on.mount={element.select()}></textarea>
      </label>
      <footer>
        <button class="primary" on.click={@uncopied = none}>"Back to the game"</button>
      </footer>
    </dialog.Dialog>
  }
}

// The games as they were when a link couldn't be read.
var refused_at: Session? = none

pub live is_bad = @refused_at is some(earlier) and play.session.is_untouched_since(earlier)

task open_link {
  run while play.has_been_shown

  code = router.query("game") else return
  match link.read(code) {
    some(sent) => {
      play.take_up(sent)
      take_link_off_address()
    }
    none => @refused_at = play.session
  }
}

// Otherwise a reload would open the link again, over whatever has been played since.
fn take_link_off_address() {
  window.history.replace_state(window.history.state, "", own_address())
}

fn own_address() -> Text { window.location.origin + window.location.pathname }

// Until now the link has stayed in the address, where it could be corrected.
pub fn forget_bad_link() {
  if @refused_at.take() is not none { take_link_off_address() }
}

// That too stays forgotten, even if the change is undone.
task forget_on_change {
  restart on @is_bad

  if not @is_bad { forget_bad_link() }
}
