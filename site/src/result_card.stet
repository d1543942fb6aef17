import extra/data_table { column }
import widgets/dialog
import ./broadcast
import ./graphics { NumberCloth }
import ./keys
import ./next_race
import ./official_result
import ./points_table { Champions, PointsTable }
import ./record_book
import ./rules/figures
import ./rules/race { Race }
import ./rules/result
import ./rules/roster

pub view ResultCard(race: Race, on.close) {
  live columns = [
    column("place", "Place", sortable: false),
    column("goat", "Goat and jockey", sortable: false),
    column("time", "Time", sortable: false, numeric: true),
    column("rope", "Rope", sortable: false, numeric: true),
  ]
  live table = data_table.table(result.lines(race), line => "{line.lane}", @columns)
  live championship = official_result.ruling?.championship

  // The Enter that opened a championship's last result may still be held.
  fn press(event: KeyEvent) {
    if event.key == "Enter" and event.repeat and official_result.ends_a_championship() {
      event.prevent_default()
    }

    keys.press(event)
  }

  <dialog.Dialog
    aria-label="Official result"
    class="result"
    class.with-points={@championship is not none}
    on.close={on.close()}
    on.keydown={press(event)}
  >
    <hgroup>
      <p class="eyebrow">"Official result · {race.terms.round?.title else "One furlong"}"</p>
      <h2>{result.headline(race)}</h2>
    </hgroup>
    if @championship is some(standing) { <Champions championship={standing}/> }
    <data_table.Table table={@table} label="Placings" class="placings" cards={false}>
      view cell(line, field) {
        if field == "goat" {
          <Finalists entry={roster.in_lane(line.lane)}/>
        } else {
          "{@table.cell_text(line, field)}"
        }
      }
    </data_table.Table>
    if @championship is some(standing) { <PointsTable championship={standing}/> }
    if official_result.ruling is some(ruling) and not ruling.has_counted {
      <p class="uncounted">
        "This run doesn’t count, since the championship has moved on in another tab."
      </p>
    } else {
      <p class="vet">"The vet reports four goats in excellent spirits. " <BestTime/></p>
    }
    <footer>
      <button on.click={broadcast.go_to_the_title_card()}>"Title card"</button>
      <button on.click={on.close()}>"Back to the replay"</button>
      <RaceAgain autofocus/>
    </footer>
  </dialog.Dialog>
}

pub view RaceAgain(...button) {
  <button class="go" on.click={next_race.request()} ...>
    {next_race.label() else "Race again"}
  </button>
}

view Finalists(entry: roster.Entry) {
  <span class="finalists">
    <NumberCloth entry={entry}/>
    <strong>{entry.goat}</strong>
    <span>{entry.jockey}</span>
  </span>
}

pub view BestTime() {
  if record_book.best is some(best) {
    <span class="best">"Your best is {figures.finish_time(best)} seconds."</span>
  }
}
