// The report's two links, to send to a friend.
import browser
import icons { Icon }
import widgets/dialog
import widgets/toasts
import ./address
import ./game
import ./rules/restoration { Restoration }

// The clipboard is behind a port, so that a test can have it refuse.
pub port Copier {
  write(link: Str) within forever -> copied | refused
}

pub data BrowserCopier {}

pub BrowserCopier is Copier {
  fn write(self, link: Str) -> Copier.write {
    if await Clipboard.write(link) { :copied } else { :refused }
  }
}

pub view Links() {
  // The link that the browser wouldn't copy.
  var refused: Text? = none

  fn copy_link(query: Str, promise: Str) {
    link = page_address() + query
    if await Copier.write(link) is :copied {
      // sharing.css hides any earlier toast of this kind.
      toasts.show("Copied. {promise}", kind: :success)
    } else {
      @refused = link
    }
  }

  <div class="links">
    <button
      class="ghost"
      on.click={await copy_link(animal_query(), "Your friend will see it fly.")}
    >
      <Icon name={icons.bird}/>
      "Copy this animal's link"
    </button>
    <button
      class="ghost"
      on.click={await copy_link(puzzle_query(), "Your friend will get it still squashed.")}
    >
      <Icon name={icons.link}/>
      "Copy this puzzle's link"
    </button>
  </div>
  if @refused is some(link) { <CopyByHand link={link} on.close={@refused = none}/> }
}

fn animal_query() -> Text {
  address.animal_query(game.fossil.find, Restoration.on(game.resting))
}

fn puzzle_query() -> Text { address.puzzle_query(game.fossil.find) }
fn page_address() -> Text { "{window.location.href.cut('#').0.cut('?').0}" }

view CopyByHand(link: Str, on.close) {
  <dialog.Dialog aria-label="Copy the link" on.close={on.close()}>
    <h2>"Copy the link"</h2>
    <label>
      "This browser wouldn't copy it, so here it is to copy by hand."
      <textarea readonly autofocus value={link} on.mount={element.select()}></textarea>
    </label>
    <footer><button on.click={on.close()}>"Done"</button></footer>
  </dialog.Dialog>
}
