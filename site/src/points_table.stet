// The championship's part of a result.
import icons { Icon }
import extra/data_table { column }
import ./graphics { NumberCloth }
import ./rules/championship { Championship }
import ./rules/race { player_lane }
import ./rules/roster
import ./rules/scoreboard

pub view PointsTable(championship: Championship) {
  live columns = [
    column("position", "Pos", sortable: false),
    column("goat", "Goat", sortable: false),
    column("opener", "Opener", sortable: false, numeric: true),
    column("wet", "Wet", sortable: false, numeric: true),
    column("final", "Final", sortable: false, numeric: true),
    column("total", "Total", sortable: false, numeric: true),
    column(
      "next_rope",
      "Next rope",
      sortable: false,
      hidden: championship.is_over(),
      numeric: true,
    ),
  ]
  live table = data_table.table(scoreboard.rows(championship), row => "{row.lane}", @columns)

  <section class="points">
    <data_table.Table table={@table} label="Championship table" cards={false}>
      view cell(row, field) {
        if field == "goat" {
          <span class="contender" class.player={row.lane == player_lane}>
            <NumberCloth entry={roster.in_lane(row.lane)}/>
            <strong>{row.goat}</strong>
          </span>
        } else {
          "{@table.cell_text(row, field)}"
        }
      }
    </data_table.Table>
  </section>
}

pub view Champions(championship: Championship) {
  if scoreboard.celebration(championship) is some(words) {
    <p class="champions"><Icon name={icons.trophy}/>{words}</p>
  }
}
