// Let the Dough Rest: a game about running a roti canai stall.
import ./game
import ./stage { Stage }

view Page() {
  <main class="dark">
    <header>
      <h1>"Let the Dough Rest"</h1>
      <button on.click={game.open_stall(:practice)}>"Practice"</button>
    </header>
    <div class="room"><Stage/></div>
    <footer><p role="status">{game.notice else ""}</p></footer>
  </main>
}
