// Both scores of a race against depth, each to its own end.
import ../rules/dive { Dive }
import ../rules/race { Finish }
import ../rules/scale

// The lines are drawn in a box of this size, and the labels go round it.
const width = 300
const height = 110

// What the edges of the box stand for.
data Axes { first_depth: Int, last_depth: Int, top_score: Int }

// A dive can end where it began, or without a point, and neither leaves an axis any length.
fn Axes.place(self, depth: Int, score: Int) -> (F64, F64) {
  across = F64(depth - @first_depth) / F64(max(@last_depth - @first_depth, 1))
  up = F64(score) / F64(max(@top_score, 1))
  (F64(width) * across, F64(height) * (1.0 - up))
}

pub view Chart(finish: Finish) {
  (own, rival) = (finish.own.dive(), finish.rival.dive())
  axes = Axes {
    first_depth: finish.own.playthrough.site.depth,
    last_depth: max(own.depth(), rival.depth()),
    top_score: max(highest_score(own), highest_score(rival)),
  }

  <figure>
    <figcaption>
      <span class="caption">"Score by depth"</span>
      <span class="own">
        if finish.own.is_replay() { "This dive" } else { "You" }
      </span>
      <span class="rival">"Rival"</span>
    </figcaption>
    <svg viewBox="-5 -18 {width + 10} {height + 36}" role="img" aria-label="Both scores by depth">
      <path d="M {width} 0 H 0 V {height} H {width}"/>
      <text x="0" y="-6">{axes.top_score.with_noun("point", "points")}</text>
      <text x="0" y={height + 15}>{scale.magnification(axes.first_depth)}</text>
      <text x={width} y={height + 15} text-anchor="end">
        {scale.magnification(axes.last_depth)}
      </text>
      <g class="own"><Line dive={own} axes={axes}/></g>
      <g class="rival"><Line dive={rival} axes={axes}/></g>
    </svg>
  </figure>
}

fn highest_score(dive: Dive) -> Int {
  dive.sights.map(sight => sight.score).max() else panic("a dive starts with a survey")
}

view Line(dive: Dive, axes: Axes) {
  end = axes.place(dive.depth(), dive.tally.score)
  places = dive.sights.map(sight => axes.place(sight.view.depth, sight.score)) + [end]

  <polyline points={places.map(((x, y)) => "{x.to_fixed(1)},{y.to_fixed(1)}").join(" ")}/>
  <circle cx={end.0} cy={end.1} r="3.5"/>
}
