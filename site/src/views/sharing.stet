// Showing a bay's link, and opening one.
import browser
import icons { Icon }
import router
import widgets/dialog
import ../game
import ../keys
import ../my_bays
import ../rules/link { link_to, read_link }
import ../rules/shelf { MyBay, most_bays }

// The bay whose link is showing.
var shared: MyBay? = none

// A draft has no button.
pub view ShareButton(bay: MyBay) {
  if bay.par() is not none {
    <button on.click={@shared = bay}><Icon name={icons.share_2}/>"Share"</button>
  }
}

pub view ShareDialog() {
  if @shared is some(bay) and link_to(bay) is some(link) {
    <LinkDialog name={bay.name} link={link}/>
  }
}

view LinkDialog(name: Str, link: Str) {
  var address = "{window.origin}{router.url.cut('#').0}#{link}"
  var outcome = ""

  action copy_link() {
    skip if running

    is_copied = await Clipboard.write(@address)
    @outcome = if is_copied {
      "Copied."
    } else {
      "This browser wouldn’t copy it, so select it and copy it yourself."
    }
  }

  <dialog.Dialog
    class="share"
    aria-label="Share"
    on.close={@shared = none}
    on.keydown={keys.press(:share, event)}
  >
    <h2>"Dare a friend"</h2>
    <p>"This link holds " <b>{name}</b> ", with its layout and its par."</p>
    <input aria-label="Link" readonly value={@address}/>
    <p role="status">{@outcome}</p>
    <footer>
      <button on.click={@shared = none}>"Close"</button>
      <button class="primary" autofocus on.click={copy_link()}>"Copy link"</button>
    </footer>
  </dialog.Dialog>
}

// Returns why the link was refused, if it was.
fn open_link(link: Str) -> Text? {
  bay = read_link(link)
    else return "This link doesn’t hold a bay that can be driven. It may have been cut short, so ask for it again."

  venue = my_bays.receive(bay)
    else return "My bays is full. Delete one of its {most_bays} bays, and open the link again."

  game.choose(venue)
  none
}

// A link is heard when the page loads, and when it's pasted into an open tab.
pub view LinkOpener() {
  var refusal: Text? = none

  task open_each_link {
    run while router.fragment() != ""

    @refusal = open_link(router.fragment())

    // Left in the address, it would bring the bay back at a reload, even once that was deleted.
    router.replace(Href.on_this_site(router.url.cut('#').0) else "/")
  }

  if @refusal is some(why) {
    <dialog.AlertDialog class="refusal" aria-label="No bay was added" on.close={@refusal = none}>
      <h2>"No bay was added"</h2>
      <p>{why}</p>
      <footer><button class="primary" autofocus on.click={@refusal = none}>"OK"</button></footer>
    </dialog.AlertDialog>
  }
}
