import ./stage { Stage }

view Page() {
  <div class="game dark">
    <header><h1>"Unsquash the Pterosaur"</h1></header>
    <main><Stage/></main>
  </div>
}
