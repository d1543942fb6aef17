import widgets/dialog
import ./next_race
import ./progress
import ./result_card { BestTime }

pub view TitleCard() {
  <section class="title-card panel">
    <p class="eyebrow">"Live from Buccoo, Tobago · Easter Tuesday"</p>
    <h1>"Keep Up With " <em>"the Goat"</em></h1>
    <p>
      "The goat follows your pointer. The jockey follows the goat, with 36 inches of rope to spare. Get them both home first."
    </p>
    <ul>
      <li><strong>"Draw ahead smoothly"</strong> " and his stride opens."</li>
      <li><strong>"Snatch"</strong> " and the rope slides through his fist."</li>
      <li><strong>"Dawdle"</strong> " and she finds the camera."</li>
    </ul>
    <div class="offers">
      <section aria-label="Single race">
        <h2>"Single race"</h2>
        <p>"One furlong, flat out."</p>
        <button class="go" autofocus on.click={next_race.start_single()}>"Go to the start"</button>
        <BestTime/>
      </section>
      <ChampionshipOffer/>
    </div>
    <small>"Use a mouse, a finger or the arrow keys."</small>
  </section>
}

view ChampionshipOffer() {
  action ask_to_start_over() {
    skip if running

    is_confirmed = await dialog.confirm(
      "Start over?",
      detail: "This championship will be lost. Your titles will be kept.",
      accept: "Erase it",
      decline: "Keep it",
      is_destructive: true,
    )
    if not is_confirmed { return }
    progress.start_over()
    next_race.join_championship()
  }

  <section class="championship" aria-label="Easter Championship">
    <h2>"Easter Championship"</h2>
    if progress.next_round is some(round) {
      <p>"Next up: {round.title}."</p>
      <div>
        <button class="go" on.click={next_race.join_championship()}>"Continue"</button>
        <button on.click={ask_to_start_over()}>"Start over"</button>
      </div>
    } else {
      <p>"Three races on one rope."</p>
      <button class="go" on.click={next_race.join_championship()}>"Race for the title"</button>
    }
    <span class="titles">
      if progress.titles == 0 {
        "No titles yet."
      } else {
        "You have {progress.titles.with_noun("title", "titles")}."
      }
    </span>
  </section>
}
