import icons { Icon }
import widgets/dialog
import widgets/toasts
import widgets/tooltips
import ./band_view { Lighting }
import ./bench { Bench }
import ./book { Book }
import ./ending { Ending }
import ./family_dialog { FamilyDialog }
import ./guide { Guide }
import ./keeper { hear_other_tabs }
import ./ledger { Ledger }
import ./lineage { Lineage }
import ./link_view { Arrival, BrowserCopier, Copier }
import ./shop
import ./story { origin_of }
import ./telling { Telling }

with Copier = BrowserCopier {}

// No handler begins a family again, or forgets one, without asking.
claim before Ledger.begin_again(_, _) { dialog.confirm returned true }
claim before Ledger.forget(_, _) { dialog.confirm returned true }

// Nothing is saved before the tab has stopped to hear the others.
claim before Storage.set(_, _, _) { hear_other_tabs returned _ }

view Page() {
  var is_reading_guide = false
  var is_choosing_family = false

  <div id="top" class="shop dark">
    <Lighting/>
    <header class="masthead">
      <hgroup>
        <h1>"The Words Inside the Ring"</h1>
        <p>
          "You are the goldsmith. Resize the ring for each heir, who will live by whatever it then says."
        </p>
      </hgroup>
      <nav aria-label="The shop">
        <button class="ghost" on.click={@is_reading_guide = true}>
          <Icon name={icons.book_open}/>"How it works"
        </button>
        <button class="ghost" on.click={@is_choosing_family = true}>
          <Icon name={icons.users}/>"Families"
        </button>
      </nav>
    </header>
    if shop.is_ledger_unreadable {
      <p class="alert warning" role="alert">
        "Your saved work couldn’t be read, and hasn’t been erased. You can play on."
      </p>
    }
    <Arrival on.welcome={(@is_reading_guide, @is_choosing_family) = (false, false)}/>
    <Lineage chronicle={shop.chronicle}/>
    <main
      id="scene"
      tabindex="-1"
      class.founded={shop.founding_of(shop.chronicle.family) is not none}
    >
      <Scene on.choose_family={@is_choosing_family = true}/>
      <Book chronicle={shop.chronicle} chapters={shop.chapters_written}/>
    </main>
    if @is_reading_guide { <Guide on.close={@is_reading_guide = false}/> }
    if @is_choosing_family { <FamilyDialog on.close={@is_choosing_family = false}/> }
    <dialog.ConfirmDialog/>
    <toasts.ToastList/>
    <tooltips.Tooltips popup_class="tip"/>
  </div>
}

view Scene(on.choose_family) {
  if shop.chapter_being_told is some(chapter) {
    <Telling chapter={chapter} chronicle={shop.chronicle}/>
  } else if shop.draft is some(draft) {
    <Bench
      key={(shop.chronicle.family.heirs, draft.heir.generation)}
      draft={draft}
      origin={origin_of(draft.heir, shop.chronicle)}
    />
  } else {
    <Ending chronicle={shop.chronicle} on.choose_family={on.choose_family()}/>
  }
}
