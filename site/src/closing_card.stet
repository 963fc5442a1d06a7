// The card that ends a morning. It has every bread, each of which can be looked at again.
import widgets/dialog
import ./game
import ./queue { name_of }
import ./review { stars_text }
import ./tasting { Tasting, Thumbnail }

pub view ClosingCard(children: view(), buttons: view()) {
  var chosen: Int? = none
  live servings = game.stall.servings

  <dialog.AlertDialog
    class="menu closing light"
    aria-label="Closing time"
    on.close={game.show_welcome()}
  >
    children()
    <ul class="gallery">
      for i, serving in @servings key i {
        <li>
          <button class="plain" on.click={@chosen = i}>
            <Thumbnail serving={serving}/>
            <span>{name_of(serving.customer.who)}</span>
            <span class="stars" role="img" aria-label="{serving.verdict.stars} of 5 stars">
              {stars_text(serving.verdict.stars)}
            </span>
          </button>
        </li>
      }
    </ul>
    <footer>buttons()</footer>
  </dialog.AlertDialog>
  if @chosen is some(i) and @servings.get(i) is some(serving) {
    <Tasting serving={serving} way_back="Back" on.close={@chosen = none}/>
  }
}
