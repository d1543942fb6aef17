import icons { Icon }
import widgets/dialog
import widgets/tooltips
import ./broadcast
import ./desk { Desk }
import ./draw/chalk
import ./draw/record_line
import ./draw/scene
import ./graphics { Graphics, LiveCaption, Verdict }
import ./keys { Shortcut, commands }
import ./next_race
import ./official_result
import ./picture { Picture }
import ./presence
import ./progress
import ./record_book
import ./replay
import ./result_card { ResultCard }
import ./rules/best_run { BestRun }
import ./rules/figures
import ./rules/season { Season }
import ./rules/tape { Tape }
import ./sound
import ./title_card { TitleCard }

// Whatever handler asks, the tape runs only during the live race: never in a pause or the replay.
claim never uses Tape.record except [broadcast.record_pointer]
claim before broadcast.record_pointer() { broadcast.phase == :racing }

// Whatever asks for a countdown, none starts while the player is in another window.
claim before broadcast.count_down() { not presence.is_away }

// Only going to the start, or to the title card, puts in a new tape.
claim never uses Tape.new except [broadcast.go_to_the_start, broadcast.line_up]

// A Final that has counted stays on the air until its result has been opened. The only other ways
// to a new tape are on the title card, the pause and the result itself.
claim before next_race.start_same_kind() { not official_result.is_owed() }
claim never uses broadcast.go_to_the_start except [next_race.start_same_kind, TitleCard]
claim never uses broadcast.go_to_the_title_card except [Paused, ResultCard]

// Nothing but a new tape clears a result that's owed.
claim never uses official_result.forget except [
  broadcast.go_to_the_start,
  broadcast.go_to_the_title_card,
]

// Live or in the replay, the runners and the chalk are drawn from that one tape.
claim before scene.draw(tape: drawn, time: instant) {
  identical(drawn, broadcast.tape) and identical(instant, broadcast.time)
}

claim before chalk.draw(tape: drawn, time: instant) {
  identical(drawn, broadcast.tape) and identical(instant, broadcast.time)
}

// The record line is made only on going to the start, and only pictures and words are made of
// it.
claim never uses BestRun.new except [broadcast.go_to_the_start]
claim never uses BestRun.meters_at except [record_line.draw]
claim never uses BestRun.line_at except [figures.tenths_up, picture.description]
claim before scene.draw(best: drawn) { identical(drawn, broadcast.run_to_beat) }

// The replay never cuts in on a race. One that's stopped with the player still running stays on the
// air for three seconds after the stewards' 45.
claim before replay.begin() {
  broadcast.tape.latest().is_over()
    and if broadcast.tape.latest().player().is_racing() { broadcast.time >= 4800.0 }
}

// All that's ever saved is a best time, a new championship or a race that counts.
claim never uses Storage.set except [
  record_book.save,
  progress.go_on,
  progress.start_over,
  progress.count,
]

// A championship that's under way is erased only after a yes. Going on with one changes nothing,
// and counting a race only adds to it.
claim before progress.start_over() { dialog.confirm returned true }
claim never uses Season.start_over except [progress.start_over, Season.go_on]

// A best is the time of the player's own finish, as it stands on the tape.
claim before record_book.save(time, _) {
  broadcast.tape.latest().player().verdict == :finished(time)
}

// The run that's saved with it is her own on that same tape, from the start to that very finish.
claim before record_book.save(time, run) {
  best_run.is_run_of(run, time)
    and run.size <= broadcast.tape.frames.size
    and every tick, along in run {
      along == broadcast.tape.frames[tick].player().goat.nose.along
    }
}

// A race with soft ground never sets a best time.
claim before record_book.save(_, _) { broadcast.tape.latest().terms.patch is none }

// No real finish is a time that the record book would throw out.
claim before record_book.save(time, _) { 10_000 <= time <= 45_000 }

// Only a race of the championship is counted, once it's decided, and as its tape plays out.
claim before progress.count(race) {
  broadcast.tape.latest().is_decided()
    and race.terms.round is not none
    and identical(race, broadcast.tape.outcome())
}

view Page() {
  <main
    class="dark phase-{broadcast.phase.name}"
    class.resuming={broadcast.phase == :marks and broadcast.shown.tick > 0}
    on.keydown={
      keys.press(event)
      keys.hold_arrow(event)
    }
    on.keyup={keys.release_arrow(event)}
  >
    <Picture/>
    if broadcast.phase != :preview { <Graphics race={broadcast.shown}/> }
    match broadcast.phase {
      :preview => <TitleCard/>
      :countdown => <p class="banner count" key={broadcast.beats_to_start}>
        "{broadcast.beats_to_start}"
      </p>
      :racing => <Verdict race={broadcast.shown}/>
      :paused => <Paused/>
      :replay => <Desk/>
      :marks => {}
    }
    if broadcast.can_steer { <LiveCaption/> }
    if broadcast.phase != :replay { <Controls/> }
    if official_result.showing is :open(race) {
      <ResultCard race={race} on.close={official_result.close()}/>
    }
    <dialog.ConfirmDialog/>
    <tooltips.Tooltips/>
  </main>
}

view Paused() {
  claim never uses broadcast.go_to_the_start except [keys.run]

  <dialog.Dialog
    aria-label="Paused"
    on.close={broadcast.take_marks()}
    on.keydown={keys.press(event)}
  >
    <h2>"We’ll be right back"</h2>
    <p>"The race will wait until your pointer is back where you left it."</p>
    <button class="go" on.click={broadcast.take_marks()}>"Resume"</button>
    <button on.click={broadcast.go_to_the_title_card()}>"Title card"</button>
  </dialog.Dialog>
}

view Controls() {
  <div class="controls">
    if broadcast.can_steer {
      <Control shortcut={:pause} disabled={not broadcast.can_pause}>
        <Icon name={icons.pause}/>
      </Control>
      <Control shortcut={:restart}><Icon name={icons.rotate_ccw}/></Control>
    }
    <Control shortcut={:sound} aria-pressed={sound.is_on}>
      if sound.is_on { <Icon name={icons.volume_2}/> } else { <Icon name={icons.volume_x}/> }
    </Control>
  </div>
}

view Control(shortcut: Shortcut, children: view(), ...button) {
  command =
    commands.first_where(listed => listed.id == shortcut) else panic("every shortcut is listed")
  label = if shortcut == :restart and next_race.label() is some(words) {
    words
  } else {
    command.label
  }

  <button
    class="icon"
    aria-label={label}
    data-tip={label}
    data-tip-keys={command.keys.upper_ascii()}
    on.click={keys.run(shortcut)}
    ...
  >
    children()
  </button>
}
