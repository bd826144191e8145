// The form for founding a family. Nothing is saved until it's sent.
import icons { Icon }
import widgets/dialog
import ./book { SmallRing }
import ./form_parts { FormFooter, NameFields, objections_to }
import ./grammar { parse, punctuated }
import ./punch_view { Punches }
import ./shop
import ./wedding { Wedding }

pub view FoundingDialog(on.close, on.found) {
  var wedding = Wedding {}

  fn found() {
    if not @wedding.is_in_order() { return }
    await shop.found(@wedding)
    await on.found()
  }

  <dialog.Dialog class="roomy founding" aria-labelledby="founding-title" on.close={on.close()}>
    <header>
      <h2 id="founding-title">"Found a family"</h2>
      <button class="ghost" on.click={on.close()}>"Close"</button>
    </header>
    <form on.submit={await found()}>
      <NameFields names={edit @wedding.names}/>
      <div>
        <MottoBand wedding={@wedding} on.rub_out={@wedding.rub_out(value)}/>
        <Punches room={@wedding.room()} on.punch={@wedding.punch(value)}/>
      </div>
      <FormFooter objections={objections_to(@wedding.names, motto_fault: @wedding.motto_fault())}>
        "Found them"
      </FormFooter>
    </form>
  </dialog.Dialog>
}

view MottoBand(wedding: Wedding, on.rub_out: Size) {
  fault = wedding.motto_fault()

  <div class="motto">
    <SmallRing ring={wedding.ring()}/>
    <div class="words gold-0" role="group" aria-label="The motto" tabindex="-1">
      for place, word in wedding.motto key place {
        <button
          type="button"
          class="plain"
          class.stray={fault == :stray(place)}
          aria-label="Rub out {word.text}, word {place + 1}"
          on.click={on.rub_out(place)}
        >
          {word.text}<Icon name={icons.x}/>
        </button>
      }
    </div>
    <div class="said" role="status">
      <p class="sentence" class.faulty={fault is some(:stray(_))}>
        match fault {
          none => <i>{punctuated(parse(wedding.motto) else panic("it isn't a sentence"))}</i>
          some(:empty) => "Punch their motto from the words below."
          some(:unfinished) => "It’s unfinished, so punch some more."
          some(:stray(0)) => "No sentence could begin with “{wedding.motto[0].text}”, word 1."
          some(
            :stray(at)
          ) => "No sentence could have “{wedding.motto[at].text}”, word {at + 1}, after the words before it."
        }
      </p>
      <p class="how width">
        "The motto takes {wedding.width()} mm, with {wedding.room()} left. The ring will be {wedding.girth()} mm."
      </p>
    </div>
  </div>
}
