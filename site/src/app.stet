// Let the Dough Rest: a game about running a roti canai stall.
import ./game
import ./stage { Stage }
import ./verdict { ringgit }

view Page() {
  <main class="dark">
    <header>
      <h1>"Let the Dough Rest"</h1>
      <p class="figure">"Takings " <strong id="takings">{ringgit(game.stall.takings())}</strong></p>
      <button on.click={game.open_stall(:practice)}>"Practice"</button>
      <button on.click={game.open_stall(:rush)}>"Open the stall"</button>
    </header>
    <div class="room"><Stage/></div>
    <footer><p role="status">{game.notice else ""}</p></footer>
  </main>
}
