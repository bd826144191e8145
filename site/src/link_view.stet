// Sending a family's link, and opening one.
import browser
import router
import widgets/dialog
import widgets/toasts
import ./book { SmallRing }
import ./cameo { Cameo }
import ./charter { Charter, Founding }
import ./link { charter_in, fragment_for, is_meant_as_link }
import ./shop
import ./story { motto_of }

// The clipboard, behind a port so that a test can have it refuse.
pub port Copier {
  write(text: Str) within forever -> copied | refused
}

pub data BrowserCopier {}

pub BrowserCopier is Copier {
  fn write(self, text: Str) -> Copier.write {
    if await Clipboard.write(text) { :copied } else { :refused }
  }
}

// A button, for a row of them. If the browser won't copy the link, it's shown at the row's end.
pub view CopyLink(founding: Founding, children: view(), ...button) {
  var uncopied: Text? = none

  action copy_link() {
    skip if running

    address = "{window.origin}{router.url.cut('#').0.cut('?').0}#{fragment_for(founding)}"
    if await Copier.write(address) == :copied {
      @uncopied = none
      toasts.show("The link is copied.", kind: :success)
    } else {
      @uncopied = address
    }
  }

  <button ... on.click={copy_link()}>children() "Copy their link"</button>
  if @uncopied is some(address) {
    <label class="uncopied">
      <span class="how">"This browser wouldn’t copy it, so here’s their link."</span>
      <input readonly autofocus value={address} on.mount={element.select()}/>
    </label>
  }
}

// Whatever the page's address has brought. Answering takes it out of the address, so that a reload
// doesn't ask again.
pub view Arrival(on.welcome) {
  live fragment = router.fragment()
  live charter = charter_in(@fragment)

  if @charter is some(charter) {
    <Invitation
      charter={charter}
      on.answer={
        router.replace("/")
        if value {
          await shop.welcome(charter)
          await on.welcome()
        }
      }
    />
  } else if is_meant_as_link(@fragment) {
    <div class="alert warning unreadable">
      <p role="alert">"This link can’t be read. It may have lost its end. Nothing has changed."</p>
      <button
        class="ghost small"
        autofocus
        on.click={
          router.replace("/")
          Window.focus("scene")
        }
      >
        "Play on"
      </button>
    </div>
  }
}

view Invitation(charter: Charter, on.answer: Bool) {
  family = charter.founding.family

  <dialog.AlertDialog
    class="invitation"
    aria-labelledby="invitation-title"
    on.close={on.answer(false)}
  >
    <p class="eyebrow">"A ring has come to the shop"</p>
    <h2 id="invitation-title">"The {family.plural()} of {family.town}"</h2>
    <SmallRing ring={family.wedding_ring()}/>
    <i>{motto_of(family)}</i>
    <p class="how couple">"So says the wedding ring of {family.bride} and {family.groom}."</p>
    <ol aria-label="Their heirs">
      for heir in family.heirs key heir.generation {
        <li><Cameo heir={heir}/>{heir.name}</li>
      }
    </ol>
    <div class="row">
      <button class="primary" on.click={on.answer(true)}>"Serve them"</button>
      <button class="ghost" on.click={on.answer(false)}>"Not now"</button>
    </div>
  </dialog.AlertDialog>
}
