// The last screen: how the dive ended, and what it came to.
import icons { Icon }
import ../rules/dive { Ending, Sight }
import ../rules/plane
import ../rules/race { Finish }
import ../rules/scale
import ./bests
import ./chart { Chart }
import ./game { Outcome }
import ./more_below { MoreBelow }
import ./share_code { ShareCode }
import ./strip

// A dive that has no ending of its own was cut short by its player.
table headline(ending: Ending?) -> Str {
  some(:sea_floor)   => "The sea floor"
  some(:lost_at_sea) => "Lost at sea"
  some(:swallowed)   => "Swallowed by the black"
  none               => "Back at the surface"
}

table story(ending: Ending?) -> Str {
  some(:sea_floor)   => "The coast goes on forever, but the numbers that draw it end here."
  some(:lost_at_sea) => "The coast slipped away, and the air ran out. Aim for knots and spirals."
  some(:swallowed)   => "The air ran out in the dark. Aim a little to the wet side of the coast."
  none               => "The dive ended early, with air to spare."
}

pub view Results(outcome: Outcome, cards: [Sight]) {
  dive = game.session.dive()
  seconds = (dive.depth() - game.site.depth) / plane.ticks_per_second
  is_counterclockwise = dive.camera.direction == :counterclockwise

  <section class="panel">
    // The focus isn't on a button, where a late press of Space would throw the results away.
    <header>
      <span class="caption" class.long={is_counterclockwise}>
        {game.site.title}
        if is_counterclockwise { " · Counterclockwise" }
        if game.session.is_replay() { " · Replay" }
      </span>
      <h1 tabindex="-1" autofocus>{headline(dive.ending())}</h1>
      <p class="story">{story(dive.ending())}</p>
    </header>
    <dl class="figures">
      <div class="score">
        <dt class="caption">"Score"</dt><dd>{dive.tally.score.with_commas()}</dd>
        <Standing is_new_best={outcome.is_new_best}/>
        if outcome.finish is some(finish) { <Verdict finish={finish}/> }
      </div>
      <div><dt class="caption">"Zoom"</dt><dd>{scale.magnification(dive.depth())}</dd></div>
      <div><dt class="caption">"Time"</dt><dd>"{seconds} s"</dd></div>
      <div><dt class="caption">"Presses"</dt><dd>{game.session.playthrough.presses.size}</dd></div>
    </dl>
    if dive.level() >= 2 {
      <p class="likeness">
        "If the whole set were the Earth, the last view would hold {scale.likeness(dive.level())}."
      </p>
    }
    <ShareCode
      recording={game.session.playthrough.recording()}
      rival={outcome.finish?.rival.script()}
    />
    <div class="buttons">
      if game.session.is_replay() {
        <button class="primary large" on.click={game.race_the_replay()}>"Try to beat it"</button>
      } else if outcome.finish is not none {
        <button class="primary large" on.click={game.race_again()}>"Race again"</button>
      } else {
        <button class="primary large" on.click={game.start()}>"Dive again"</button>
      }
      <button disabled={not strip.is_developed(cards)} on.click={await strip.save(cards)}>
        <Icon name={icons.download}/>
        "Save postcards"
      </button>
      <button on.click={game.choose(game.site)}><Icon name={icons.map}/>"Dive sites"</button>
    </div>
    if outcome.finish is some(finish) { <Chart finish={finish}/> }
    <MoreBelow/>
  </section>
}

view Standing(is_new_best: Bool) {
  if is_new_best {
    <dd class="standing new">"New best"</dd>
  } else if bests.at(game.site) is some(best) {
    <dd class="standing">"Your best is {best.score.with_commas()}"</dd>
  }
}

table verdict_on(margin: Int) -> Text {
  0    => "Tied"
  1..  => "Won by {margin.with_commas()}"
  else => "Lost by {margin.abs().with_commas()}"
}

view Verdict(finish: Finish) {
  margin = finish.margin() else return

  <dd class="verdict">
    <strong class.lost={margin < 0}>{verdict_on(margin)}</strong>
    <span>"Rival {finish.rival.dive().tally.score.with_commas()}"</span>
  </dd>
}
