import ./band { Band }
import ./band_view { BandDrawing, Lighting }
import ./families { Family }

view Page() {
  <main class="dark">
    <Lighting/>
    <h1>"The Words Inside the Ring"</h1>
    <svg viewBox="-330 -330 660 660" width="600" role="img" aria-label="The ring">
      <BandDrawing band={Band.of(Family.ashdown.wedding_ring())}/>
    </svg>
  </main>
}
