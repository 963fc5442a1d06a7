// The welcome card, and the menu that pauses a morning.
import widgets/dialog
import widgets/shortcuts
import ./game
import ./keys
import ./saving
import ./verdict { ringgit }
import ./week_cards { StartOver, WeekProgress }

pub view Welcome() {
  <dialog.AlertDialog
    class="menu welcome light"
    aria-label="Welcome"
    on.close={game.open_stall(:practice)}
  >
    <h2>"Let the Dough Rest"</h2>
    <p class="lead">
      "Roti canai is stretched until you can see through it. But it won't be hurried, so keep several on the go."
    </p>
    <Recipe/>
    if saving.best_takings > 0 {
      <p id="best">"Your best morning took {ringgit(saving.best_takings)}."</p>
    }
    <footer>
      <WeekProgress/>
      <button class="primary" autofocus on.click={game.open_stall(:practice)}>"Practice"</button>
      <button on.click={game.open_stall(:rush)}>"Morning rush"</button>
      <button on.click={game.open_week()}>"The week"</button>
      <StartOver/>
    </footer>
  </dialog.AlertDialog>
}

view Recipe() {
  <ol class="recipe">
    <li><b>"Pull "</b>"each edge outward. Let go before it turns red, or it tears."</li>
    <li><b>"Rest "</b>"it while you pull another. Oil keeps it from drying."</li>
    <li><b>"Fold "</b>"by dragging an edge inward. Customers count the layers."</li>
    <li><b>"Fry "</b>"it on the griddle, tap to flip, and drag it to a customer."</li>
  </ol>
}

pub view Paused() {
  <dialog.Dialog class="menu light" aria-label="Paused" on.close={game.resume()}>
    <h2>"Teh tarik break"</h2>
    <Recipe/>
    <details>
      <summary>"Play from the keyboard"</summary>
      <p>
        "Choose a place with 1 to 6, hold the arrows to pull, and serve a customer with 7 to 0."
      </p>
      <shortcuts.Sheet commands={keys.commands}/>
    </details>
    <footer>
      <button class="primary" autofocus on.click={game.resume()}>"Carry on"</button>
      <button on.click={game.open_stall(:rush)}>"New morning rush"</button>
      <button on.click={game.open_stall(:practice)}>"New practice"</button>
      <button on.click={game.open_week()}>
        if game.stall.queue.mode is :week(_) { "New try at this morning" } else { "The week" }
      </button>
    </footer>
  </dialog.Dialog>
}
