import widgets/toasts
import ./band_view { Lighting }
import ./bench { Bench }
import ./book { Book }
import ./ending { Ending }
import ./lineage { Lineage }
import ./shop
import ./story { origin_of }
import ./telling { Telling }

view Page() {
  <div class="shop dark">
    <Lighting/>
    <header class="masthead">
      <hgroup>
        <h1>"The Words Inside the Ring"</h1>
        <p>
          "You are the goldsmith. Resize the ring for each heir, who will live by whatever it then says."
        </p>
      </hgroup>
    </header>
    <Lineage chronicle={shop.chronicle}/>
    <main>
      <Scene/>
      <Book chronicle={shop.chronicle} chapters={shop.chapters_written}/>
    </main>
    <toasts.ToastList/>
  </div>
}

view Scene() {
  if shop.chapter_being_told is some(chapter) {
    <Telling chapter={chapter} chronicle={shop.chronicle}/>
  } else if shop.draft is some(draft) {
    <Bench key={draft.heir.name} draft={draft} origin={origin_of(draft.heir, shop.chronicle)}/>
  } else {
    <Ending chronicle={shop.chronicle}/>
  }
}
