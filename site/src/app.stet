import ./views/gauge { Gauge }
import ./views/map { WetlandMap }

view Page() {
  <div class="game dark">
    <header><h1>"Stone Channels for Eels"</h1></header>
    <main>
      <section class="stage" aria-label="The wetland">
        <WetlandMap/>
        <Gauge/>
      </section>
    </main>
  </div>
}
