// The dives that need nothing pasted: the example, and the player's best at the chosen site.
import ../rules/logbook { Entry }
import ../rules/replay_code
import ./bests
import ./game
import ./replay_form

pub view ReadyDives() {
  <div class="others">
    <button type="button" class="link" on.click={replay_form.follow_message(replay_code.example)}>
      "Watch an example"
    </button>
    if bests.at(game.site) is some(best) {
      <div class="others">
        <button type="button" class="link" on.click={replay_form.follow_message(best.code)}>
          "Watch your best here"
        </button>
        <button type="button" class="link" on.click={challenge(best)}>"Race your best here"</button>
      </div>
    }
  </div>
}

// A saved code that can't be read is refused just as a pasted one is.
fn challenge(best: Entry) {
  game.race_best(best) catch flaw { return replay_form.refuse(flaw) }
  replay_form.fill("")
}
