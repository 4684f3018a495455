import ./board { Board }
import ./tangle { Tangle }
import ./tour

view Page() {
  <div class="sea dark">
    <header class="masthead"><h1>"Whose Leg Is That"</h1></header>
    <main class="play">
      <div class="pool"><Board attempt={Tangle(tour.levels[0].seabed)}/></div>
    </main>
  </div>
}
