// The figures round the edge of the stage.
import browser
import math { tau }
import ../rules/dive { Ending }
import ../rules/plane
import ../rules/scale
import ../rules/survey { Survey, Terrain }
import ../rules/tally
import ./game
import ./graphics

live level = game.session.dive().level()
live score = game.session.dive().tally.score
live air = game.session.dive().tally.air
live depth = game.session.dive().depth()
live shore = game.session.dive().survey.share(:shore)
live is_rich = tally.is_rich(@shore, @level)
live is_in_black = game.session.dive().survey.is_mostly_black()
live has_pressed = not game.session.playthrough.presses.is_empty()

// The magnification changes only with each survey, so that it can be read.
live last_sight = game.session.dive().sights.last() else panic("a dive starts with a survey")
live magnification = scale.magnification(@last_sight.view.depth)

pub view Hud() {
  <div class="hud" class.draining={not @is_rich}>
    <div class="gauge score">
      <span class="caption">"Score"</span>
      <strong id="score">{@score.with_commas()}</strong>
      <span id="multiplier">"{tally.multiplier(@level)}× points"</span>
      <Bar name="Air" value={@air} most={tally.full_air}/>
      <RaceGauges/>
    </div>
    <div class="gauge depth">
      <span class="caption">"Zoom"</span>
      <strong id="zoom">{@magnification}</strong>
      <span id="likeness">"The size of {scale.likeness(@level)}"</span>
      <Bar name="Depth" value={@depth} most={plane.sea_floor}/>
    </div>
    <div class="gauge sonar">
      <canvas
        id="sonar"
        width="192"
        height="192"
        aria-hidden="true"
        on.mount={await plot(element)}
      ></canvas>
      <div>
        <span class="caption">"Shore"</span>
        <strong id="shore">"{@shore}%"</strong>
        <span id="mark">"Need {tally.mark(@level)}%"</span>
      </div>
    </div>
    <p id="advice" class.replay={@advice == :replay} role="status">{@advice.words}</p>
  </div>
}

table Advice  | words: Str {
  skipping    | "Skipping to the end…"
  judging     | "Playing out the rival's dive…"
  replay      | "Replay"
  in_black    | "The black is closing in"
  at_sea      | "Blank water is closing in"
  first_press | "Press when the pointer is over bright coast"
  nothing     | ""
}

live advice: Advice = if game.phase == :skipping {
  :skipping
} else if game.phase is :judging(_) {
  :judging
} else if game.session.is_replay() {
  :replay
} else if @air < tally.full_air * 3 / 4 and not @is_rich {
  if @is_in_black { :in_black } else { :at_sea }
} else if not @has_pressed {
  :first_press
} else {
  :nothing
}

table news_of(ending: Ending?) -> Str {
  some(:sea_floor)   => "Rival reached the sea floor"
  some(:lost_at_sea) => "Rival was lost at sea"
  some(:swallowed)   => "Rival was swallowed"
  none               => "Rival surfaced"
}

table wording_of(lead: Int) -> Text {
  0    => "Tied"
  1..  => "Ahead by {lead.with_commas()}"
  else => "Behind by {lead.abs().with_commas()}"
}

// The lead has a gauge of its own, so that it isn't read as the rival's.
view RaceGauges() {
  rival = game.race.rival else return
  lead = game.race.lead() else return

  <div class="race">
    <div class="gauge">
      <span id="lead-owner">
        {if game.session.is_replay() { "This dive:" } else { "You:" }}
      </span>
      <b id="lead" class.behind={lead < 0}>{wording_of(lead)}</b>
    </div>
    <div class="gauge">
      <span id="rival-news" role="status">
        {if rival.is_over() { news_of(rival.dive().ending()) } else { "Rival" }}
      </span>
      <b id="rival-score">{rival.dive().tally.score.with_commas()}</b>
    </div>
  </div>
}

view Bar(name: Str, value: Int, most: Int) {
  percent = 100 * value / most

  <div class="bar" role="progressbar" aria-label={name} aria-valuenow={percent}>
    <span class="caption">{name}</span>
    <div><div style.width="{percent}%"></div></div>
  </div>
}

table color_of(terrain: Terrain) -> Str {
  :water => "#17508f"
  :shore => "#ffd98a"
  :black => "#000000"
}

// The sonar shows the very samples that are being scored.
fn plot(canvas: HTMLCanvasElement) {
  pen = canvas.get_context("2d") else return
  half_cell = F64(canvas.width) / F64(2 * survey.cells_across)
  loop {
    latest: Survey = game.session.dive().survey
    wipes = graphics.wipes
    pen.clear_rect(0, 0, canvas.width, canvas.height)
    for i, cell in survey.cells {
      (x, y) = (cell.x + survey.cells_across, cell.y + survey.cells_across)
      pen.fill_style = color_of(latest.terrain[i])
      pen.begin_path()
      pen.arc(F64(x) * half_cell, F64(y) * half_cell, 0.8 * half_cell, 0, tau)
      pen.fill()
    }

    await until game.session.dive().survey != latest or graphics.wipes != wipes
  }
}
