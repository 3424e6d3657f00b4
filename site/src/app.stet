import ./stage/theatre { Scene, Theatre }

view Page() {
  <div class="house dark">
    <header><h1>"Let Me Finish" <span aria-hidden="true">"—"</span></h1></header>
    <main>
      <Theatre scene={Scene {}}><p class="speech">"I will give you my goat—"</p></Theatre>
    </main>
  </div>
}
