// Let the Dough Rest: a game about running a roti canai stall.
import icons { Icon }
import ./closing_card { ClosingCard }
import ./coach { advice }
import ./feedback
import ./game
import ./grip
import ./keys
import ./menus { Paused, Welcome }
import ./queue { rush_size }
import ./saving
import ./second_press { GuardedMain, GuardedQuestion }
import ./sounds { Audio, WebAudio }
import ./stage { Stage }
import ./tasting { Tasting }
import ./verdict { ringgit }
import ./week_cards { DayOpening, WeekDone }

with Audio = WebAudio {}

// Every cue goes through `play`, which knows whether the sound is off.
claim never uses Audio except [sounds.play]

view Page() {
  <GuardedMain class="dark" on.keydown={keys.press(event)} on.keyup={keys.release(event)}>
    <Header/>
    <div class="room"><Stage/></div>
    <Footer/>
    match game.phase {
      :welcome => <Welcome/>
      :opening => if game.stall.queue.mode is :week(day) { <DayOpening day={day}/> }
      :cooking => {}
      :paused => <Paused/>
      :tasting => if game.stall.servings.last() is some(serving) {
        <Tasting serving={serving} way_back="Back to the stall" on.close={game.resume()}>
          if game.stall.can_take_back() { <MakeAnother/> }
        </Tasting>
      }
      :closed => <ClosingCard/>
      :week_done(week) => <WeekDone week={week}/>
    }
    <GuardedQuestion/>
  </GuardedMain>
}

view MakeAnother() {
  if saving.last_sale_stands {
    <p id="stands" role="status">
      "This sale stands, because another tab has ended a morning or opened the week."
    </p>
  } else {
    <button on.click={game.make_another()}>"Make another"</button>
  }
}

view Header() {
  live served = game.stall.servings.size
  live gave_up = game.stall.queue.gave_up

  <header>
    <h1>"Let the Dough Rest"</h1>
    if game.phase != :welcome {
      <p id="progress">
        match game.stall.queue.mode {
          :practice => "Practice"
          :rush => "Served {@served} of {rush_size}"
          :week(day) => "{day.title}"
        }
        if @gave_up > 0 { <span class="lost">" · {@gave_up} gave up"</span> }
      </p>
      <p id="takings">
        {ringgit(game.stall.takings())}
        if game.stall.queue.mode is :week(day) {
          <span class="target">" of {ringgit(day.target)}"</span>
        }
      </p>
      <button
        class="small icon"
        aria-label="Sound"
        aria-pressed={not sounds.is_muted}
        on.click={sounds.toggle()}
      >
        <Icon name={if sounds.is_muted { icons.volume_x } else { icons.volume_2 }}/>
      </button>
      <button class="small" on.click={game.pause()}><Icon name={icons.pause}/>"Menu"</button>
    }
  </header>
}

view Footer() {
  live is_folded = game.stall.kitchen.places[grip.selected]?.state is some(:folded(_, _))
  live words = match feedback.notice {
    some(notice) => notice
    none if grip.aim is not none => "← → turn the crease, ↑ ↓ slide it, and F makes the fold."
    none => advice(game.stall.kitchen, grip.selected)
  }

  <footer>
    if game.phase == :cooking {
      <p role="status" class.refused={feedback.notice is not none}>{@words}</p>
      if @is_folded {
        <button class="small" on.click={game.play(:unfold(grip.selected))}>
          <Icon name={icons.undo_2}/>"Unfold"
        </button>
      }
    }
  </footer>
}
