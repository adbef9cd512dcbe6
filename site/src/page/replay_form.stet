// The form that a code or a link is pasted into. It keeps any that's refused, with the reason.
import ../rules/link { Link }
import ../rules/replay_code { Flaw }
import ./game
import ./rival_notice

var pasted = ""
var flaw: Flaw? = none

table explanation(flaw: Flaw) -> Str {
  :not_a_code    => "That isn't a whole replay code. Paste the code or the link that you were sent."
  :damaged       => "That code is cut short or has a mistake in it. Try copying it again."
  :other_edition => "That code is from another edition of the game, so it would play out differently."
}

pub fn fill(text: Str) { (@pasted, @flaw) = (text, none) }

pub fn refuse(reason: Flaw) {
  @flaw = reason
  Window.focus("pasted")
  Window.scroll_into_view("flaw")
}

pub fn follow_message(message: Str) { follow(link.in_message(message)) }

pub fn follow(found: Link) {
  recording = replay_code.read_message(found.dive) catch reason { return refuse(reason) }
  fill("")
  code = found.rival else return game.watch(recording, none)
  rival = link.read_rival(code, recording) catch mismatch {
    game.watch(recording, none)
    return rival_notice.show(mismatch)
  }

  game.watch(recording, rival)
}

pub view ReplayForm(children: view()) {
  <form on.submit={follow_message(@pasted)}>
    <label class="caption" for="pasted">"Replay a friend's dive"</label>
    <div class="line">
      <input
        id="pasted"
        placeholder="Paste a code or a link"
        autocomplete="off"
        autocapitalize="off"
        spellcheck="false"
        aria-invalid={@flaw is not none}
        value={@pasted}
        on.input={fill(value)}
      />
      <button disabled={@pasted.is_blank()}>"Watch"</button>
    </div>
    if @flaw is some(flaw) { <p id="flaw" role="alert">{explanation(flaw)}</p> }
    children()
  </form>
}
