// The figures that are laid over the picture. They read the frame that's on the screen, so they're
// as true in the replay as they were live.
import browser
import ./broadcast
import ./draw/close_up
import ./draw/paint
import ./draw/pose { Pose }
import ./rules/best_run { BestRun }
import ./rules/course { finish_line }
import ./rules/figures
import ./rules/jockey { solo_speed }
import ./rules/pair { Pair }
import ./rules/race { Race, player_lane }
import ./rules/result
import ./rules/rope { Rope }
import ./rules/roster
import ./rules/standings
import ./rules/units { full }

pub view Graphics(race: Race) {
  <div class="graphics">
    <RunningOrder race={race}/>
    <div class="timing" class.with-gap={broadcast.run_to_beat is not none}>
      <RaceClock race={race}/>
      if broadcast.run_to_beat is some(best) { <GapToBest race={race} best={best}/> }
    </div>
    <CloseUp pair={race.player()}/>
  </div>
}

view RunningOrder(race: Race) {
  <section class="order panel" aria-label="Running order">
    <header>
      <span class="bug">
        if broadcast.phase == :replay { "Replay" } else { "Live" }
      </span>
      <h2>
        if race.terms.round is some(round) {
          "{round.title} · {Int(round) + 1}/3"
        } else {
          "Buccoo · The Final"
        }
      </h2>
    </header>
    <ol>
      for lane in standings.running_order(race) {
        <li class.player={lane == player_lane}>
          <NumberCloth entry={roster.in_lane(lane)}/>
          <span class="name">{roster.in_lane(lane).goat}</span>
          <span class="gap">{figures.standing(race, race.pairs[lane])}</span>
          <span
            class="tail"
            class.slipping={race.pairs[lane].is_racing() and race.pairs[lane].rope.is_sliding()}
          >
            "{figures.inches_left(race.pairs[lane].judged_rope)}\u{2033}"
          </span>
        </li>
      }
    </ol>
  </section>
}

pub view NumberCloth(entry: roster.Entry) {
  <span class="cloth" style.background-color={entry.silk} style.color={entry.trim}>
    "{entry.number()}"
  </span>
}

view RaceClock(race: Race) {
  <section class="clock panel" aria-label="Clock">
    <p role="timer">{figures.race_clock(race)}</p>
    <p class="to-go">"{figures.yards_to_go(race.player()).with_noun("yard", "yards")} to go"</p>
    <div class="course-map" aria-hidden="true">
      if race.terms.patch is some(patch) {
        <div
          class="patch"
          style.left="{percent_of_course(patch.start())}%"
          style.width="{percent_of_course(patch.end() - patch.start())}%"
        ></div>
      }
      for pair in reverse race.pairs key pair.lane {
        <span
          style.width="{percent_of_course(pair.goat.nose.along)}%"
          style.background-color={roster.in_lane(pair.lane).silk}
        ></span>
      }
    </div>
    if figures.yards_to_patch(race) is some(yards) {
      <p class="to-patch">"Soft in {yards.with_noun("yard", "yards")}"</p>
    }
    if figures.seconds_left(race) is some(seconds) {
      <p class="time-left">"{seconds.with_noun("second", "seconds")} left"</p>
    }
  </section>
}

view GapToBest(race: Race, best: BestRun) {
  tenths = figures.tenths_up(race, best) else return
  (figure, rest) = figures.against_best(tenths)

  <p class="to-best" class.up={tenths > 0}><strong>{figure}</strong> " {rest}"</p>
}

fn percent_of_course(along: Int) -> F64 { F64(min(1000 * along / finish_line, 1000)) / 10.0 }

view CloseUp(pair: Pair) {
  inches = figures.inches_left(pair.rope)

  <section class="close-up panel" class.sliding={pair.rope.is_sliding()} aria-label="Rope cam">
    <canvas
      role="img"
      aria-label="The end of the rope in his fist"
      on.mount={await film_fist(element)}
    ></canvas>
    <p class="inches">
      <strong>"{inches}"</strong> if inches == 1 { " inch left" } else { " inches left" }
    </p>
    <dl>
      <div><dt>"Rope"</dt><dd class="rope-state">{describe(pair.rope)}</dd></div>
      <div>
        <dt>"Stride"</dt>
        <dd class="stride">"{100 * pair.jockey.stride / full}% open"</dd>
      </div>
      <div class.flying={pair.jockey.speed > solo_speed}>
        <dt>"Speed"</dt>
        <dd class="speed">"{figures.mph(pair.jockey.speed)} mph"</dd>
      </div>
    </dl>
    <p class="solo-best">"His solo best is {figures.mph(solo_speed)} mph"</p>
  </section>
}

fn describe(rope: Rope) -> Text {
  if not rope.is_held() { return "Gone" }
  if rope.is_sliding() { "Sliding!" } else if rope.pull > 0 { "Taut" } else { "Slack" }
}

fn film_fist(canvas: HTMLCanvasElement) {
  pen = canvas.get_context("2d") else return
  loop {
    _ = await Window.next_frame()
    close_up.draw(pen, paint.fit(pen), Pose.at(broadcast.tape, player_lane, broadcast.time))
  }
}

pub view LiveCaption() {
  entry = roster.in_lane(player_lane)

  <p class="caption panel" role="status">
    match broadcast.phase {
      :marks => "You’re leading {entry.goat}, with {entry.jockey} on the rope. Point at the ring, or press an arrow key."
      :countdown => "Under starter’s orders. Hold still, and then draw away gently."
      else => "{broadcast.commentary.topic.line()}"
    }
  </p>
}

// The player's result, from the moment that it's decided.
pub view Verdict(race: Race) {
  if race.is_decided() { <p class="banner">{result.headline(race)}</p> }
}
