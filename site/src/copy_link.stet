// Copies a link to the open herd that has the player's colors too.
import browser
import icons { Icon }
import widgets/dialog
import widgets/toasts
import ./address
import ./game
import ./links { write_colors }

// The clipboard is behind a port so that a test can play a browser that refuses.
pub port Copier {
  put(text: Str) within forever -> copied | refused
}

pub data BrowserCopier {}

pub BrowserCopier is Copier {
  fn put(self, text: Str) -> Copier.put {
    if await Clipboard.write(text) { :copied } else { :refused }
  }
}

pub view CopyLink() {
  var refused_link: Text? = none

  action copy_link() {
    skip if running

    link = address.link_to(game.puzzle_id, write_colors(game.herd, game.board.plates))
    if await Copier.put(link) is :copied {
      toasts.show("Link copied", kind: :success)
    } else {
      @refused_link = link
    }
  }

  <button
    class="ghost copy"
    on.click={copy_link()}
    on.keydown.enter={if event.repeat { event.prevent_default() }}
  >
    <Icon name={icons.link}/>"Copy link"
  </button>
  if @refused_link is some(link) {
    <dialog.Dialog class="by-hand" aria-labelledby="by-hand-title" on.close={@refused_link = none}>
      <h2 id="by-hand-title">"Copy this link by hand"</h2>
      <p>"This browser wouldn't copy it for you."</p>
      <textarea
        aria-label="The link"
        readonly
        autofocus
        value={link}
        on.mount={element.select()}
      ></textarea>
      <button class="primary" on.click={@refused_link = none}>"Back to the herd"</button>
    </dialog.Dialog>
  }
}
