import ./band_view { Lighting }
import ./bench { Bench }
import ./shop
import ./story { origin_of }

view Page() {
  <div class="shop dark">
    <Lighting/>
    <header class="masthead">
      <hgroup>
        <h1>"The Words Inside the Ring"</h1>
        <p>
          "You are the goldsmith. Resize the ring for each heir, who will live by whatever it then says."
        </p>
      </hgroup>
    </header>
    <main>
      if shop.draft is some(draft) {
        <Bench draft={draft} origin={origin_of(draft.heir, shop.chronicle)}/>
      }
    </main>
  </div>
}
