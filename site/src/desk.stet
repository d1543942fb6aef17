// The analyst's desk, under the replay.
import icons { Icon }
import ./broadcast
import ./official_result
import ./replay
import ./result_card { RaceAgain }

pub view Desk() {
  <section class="desk panel" aria-label="Replay">
    <p class="analysis" role="status">{replay.discussed?.analysis else ""}</p>
    <div class="transport">
      <button
        class="icon"
        autofocus
        aria-label={if replay.is_playing { "Pause" } else { "Play" }}
        on.click={replay.play_or_pause()}
      >
        if replay.is_playing { <Icon name={icons.pause}/> } else { <Icon name={icons.play}/> }
      </button>
      <input
        type="range"
        aria-label="Time"
        min="0"
        max={replay.last_tick}
        value={broadcast.shown.tick}
        on.input={replay.freeze_at(value)}
      />
      <div class="highlights" role="group" aria-label="Highlights">
        for highlight in replay.reel key highlight.kind.name {
          <button aria-pressed={replay.discussed == highlight} on.click={replay.show(highlight)}>
            {highlight.kind.title}
          </button>
        }
      </div>
    </div>
    <div class="next">
      <button on.click={official_result.open()}>"Result"</button>
      <RaceAgain/>
    </div>
  </section>
}
