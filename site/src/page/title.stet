// The first screen: how to play, and where to dive.
import icons { Icon }
import widgets/shortcuts { KeyCaps }
import ../rules/camera { Direction }
import ../rules/sites { Site }
import ./bests
import ./game
import ./more_below { MoreBelow }
import ./pointer
import ./ready_dives { ReadyDives }
import ./replay_form { ReplayForm }

pub view Title() {
  <section class="panel">
    <header>
      <h1>"Stay on " <em>"the Shore"</em></h1>
      <p>"Fall into the Mandelbrot set, a trillion times deep, with one button."</p>
    </header>
    <ul class="how">
      <li>
        <Icon name={icons.crosshair}/>
        <span>
          "A pointer circles as you fall. Tap or press "
          <KeyCaps keys="space"/>
          " to dive toward it."
        </span>
      </li>
      <li>
        <Icon name={icons.sparkles}/>
        <span>
          "Bright, curling coast feeds your score. Blank water and solid black drain it, and your air too."
        </span>
      </li>
    </ul>
    <fieldset class="choices">
      <legend class="caption">"Dive site"</legend>
      for site in Site.all { <SiteChoice site={site}/> }
    </fieldset>
    <fieldset class="choices directions">
      <legend class="caption">"Pointer"</legend>
      for direction in Direction.all { <DirectionChoice direction={direction}/> }
    </fieldset>
    <div class="dock">
      <button class="primary large" autofocus on.click={game.start()}>"Dive"</button>
    </div>
    <ReplayForm><ReadyDives/></ReplayForm>
    <MoreBelow/>
  </section>
}

view SiteChoice(site: Site) {
  <label>
    <input
      type="radio"
      name="site"
      aria-label={site.title}
      checked={game.site == site}
      on.change={game.choose(site)}
    />
    <strong>{site.title}</strong>
    <small>{site.blurb}</small>
    if bests.at(site) is some(best) {
      <small class="best">"Best {best.score.with_commas()}"</small>
    }
  </label>
}

view DirectionChoice(direction: Direction) {
  <label>
    <input
      type="radio"
      name="pointer"
      checked={pointer.choice == direction}
      on.change={pointer.choose(direction)}
    />
    <strong>{direction.title}</strong>
  </label>
}
