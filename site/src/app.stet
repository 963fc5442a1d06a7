// Let the Dough Rest: a game about running a roti canai stall.
import ./game
import ./stage { Stage }
import ./tasting { Tasting }
import ./verdict { ringgit }

view Page() {
  <main class="dark">
    <header>
      <h1>"Let the Dough Rest"</h1>
      <p class="figure">"Takings " <strong id="takings">{ringgit(game.stall.takings())}</strong></p>
      <button on.click={game.open_stall(:practice)}>"Practice"</button>
      <button on.click={game.open_stall(:rush)}>"Open the stall"</button>
    </header>
    <div class="room"><Stage/></div>
    <footer><p role="status">{game.notice else ""}</p></footer>
    if game.phase == :tasting and game.stall.servings.last() is some(serving) {
      <Tasting serving={serving} way_back="Back to the stall" on.close={game.resume()}/>
    }
  </main>
}
