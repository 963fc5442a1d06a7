// The card that ends a morning. It has every bread, each of which can be looked at again.
import widgets/dialog
import ./day { Day }
import ./game
import ./queue { name_of, rush_size }
import ./review { stars_text, title_for }
import ./saving
import ./tasting { Tasting, Thumbnail }
import ./verdict { ringgit }

pub view ClosingCard() {
  if game.stall.queue.mode is :week(day) { <DayClosing day={day}/> } else { <RushClosing/> }
}

view RushClosing() {
  live servings = game.stall.servings

  <Frame>
    <h2>{title_for(game.stall.takings())}</h2>
    <p class="lead" id="summary">
      "You served {@servings.size} of {rush_size} customers, and took {ringgit(game.stall.takings())}."
    </p>
    if saving.is_new_best {
      <p id="best">"That is your best morning yet."</p>
    } else if saving.best_takings > 0 {
      <p id="best">"Your best morning took {ringgit(saving.best_takings)}."</p>
    }
    if @servings.is_empty() {
      <p>
        "Everyone went next door for nasi lemak. Practice has no clock, if you'd like to try that."
      </p>
    }
    view buttons() {
      <button class="primary" autofocus on.click={game.open_stall(:rush)}>"Another morning"</button>
      <button on.click={game.open_stall(:practice)}>"Practice"</button>
    }
  </Frame>
}

view DayClosing(day: Day) {
  live takings = game.stall.takings()

  <Frame>
    if saving.is_counted {
      <h2>"{day.title} is passed"</h2>
    } else if @takings < day.target {
      <h2>"{day.title} fell short"</h2>
    } else {
      <h2>"{day.title} wasn't counted"</h2>
      <p>"The week has changed in another tab since this morning began."</p>
    }
    <dl class="receipt">
      <div><dt>"Bills"</dt><dd>{ringgit(game.stall.bills())}</dd></div>
      <div><dt>"Tips"</dt><dd>{ringgit(game.stall.tips())}</dd></div>
      <div><dt>"Takings"</dt><dd>"{ringgit(@takings)} of {ringgit(day.target)}"</dd></div>
    </dl>
    view buttons() {
      <button class="primary" autofocus on.click={game.open_week()}>
        match saving.week_so_far.today() {
          some(next) if next == day => "Try {day.title} again"
          some(next) => "On to {next.title}"
          none => "See the week"
        }
      </button>
      <button on.click={game.show_welcome()}>"Not now"</button>
    }
  </Frame>
}

// What both of them have: their own words, then the breads, and then their own buttons.
view Frame(children: view(), buttons: view()) {
  var chosen: Int? = none
  live servings = game.stall.servings

  <dialog.AlertDialog
    class="menu closing light"
    aria-label="Closing time"
    on.close={game.show_welcome()}
  >
    children()
    <ul class="gallery">
      for i, serving in @servings key i {
        <li>
          <button class="plain" on.click={@chosen = i}>
            <Thumbnail serving={serving}/>
            <span>{name_of(serving.customer.who)}</span>
            <span class="stars" role="img" aria-label="{serving.verdict.stars} of 5 stars">
              {stars_text(serving.verdict.stars)}
            </span>
          </button>
        </li>
      }
    </ul>
    <footer>buttons()</footer>
  </dialog.AlertDialog>
  if @chosen is some(i) and @servings.get(i) is some(serving) {
    <Tasting serving={serving} way_back="Back" on.close={@chosen = none}/>
  }
}
