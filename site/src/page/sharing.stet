// Replay codes on their way out to a friend, and on their way in.
import browser
import icons { Icon }
import router
import widgets/toasts
import ../rules/logbook { Entry }
import ../rules/replay_code { Flaw }
import ./bests
import ./game

var pasted = ""
var flaw: Flaw? = none

table explanation(flaw: Flaw) -> Str {
  :not_a_code    => "That isn't a whole replay code. Paste the code or the link that you were sent."
  :damaged       => "That code is cut short or has a mistake in it. Try copying it again."
  :other_edition => "That code is from another edition of the game, so it would play out differently."
}

fn watch(text: Str) {
  recording = replay_code.read_message(text) catch found { return refuse(found) }

  (@pasted, @flaw) = ("", none)
  game.watch(recording)
}

fn race_best(best: Entry) {
  game.race_best(best) catch found { return refuse(found) }
  (@pasted, @flaw) = ("", none)
}

fn refuse(reason: Flaw) {
  @flaw = reason
  Window.focus("pasted")
}

// A link with a code in it plays at once. If the code is bad, it's left in the form with the
// reason.
task follow_link {
  code = router.query("dive") else return
  @pasted = code
  watch(code)

  // A friend's code shouldn't stay in the address during a dive of the player's own.
  await until game.phase is :diving | :paused and not game.session.is_replay()
  window.history.replace_state(window.history.state, "", window.location.pathname)
}

pub view ReplayForm() {
  <form on.submit={watch(@pasted)}>
    <label class="caption" for="pasted">"Replay a friend's dive"</label>
    <div class="line">
      <input
        id="pasted"
        placeholder="Paste a code or a link"
        autocomplete="off"
        autocapitalize="off"
        spellcheck="false"
        aria-invalid={@flaw is not none}
        value={@pasted}
        on.input={(@pasted, @flaw) = (value, none)}
      />
      <button disabled={@pasted.is_blank()}>"Watch"</button>
    </div>
    if @flaw is some(flaw) { <p role="alert">{explanation(flaw)}</p> }
    <div class="others">
      <button type="button" class="link" on.click={watch(replay_code.example)}>
        "Watch an example"
      </button>
      if bests.at(game.site) is some(best) {
        <div class="others">
          <button type="button" class="link" on.click={watch(best.code)}>
            "Watch your best here"
          </button>
          <button type="button" class="link" on.click={race_best(best)}>"Race your best here"</button>
        </div>
      }
    </div>
  </form>
}

pub view ShareCode() {
  live code = replay_code.write(game.session.playthrough.recording())

  <div class="share">
    <span class="caption">"Replay code"</span>
    <code id="code">{@code}</code>
    <div class="line">
      <button on.click={await copy_text(link_to(@code), "Link")}>
        <Icon name={icons.link}/>"Copy link"
      </button>
      <button on.click={await copy_text(@code, "Code")}>
        <Icon name={icons.clipboard}/>"Copy code"
      </button>
      <button on.click={game.watch(game.session.playthrough.recording())}>
        <Icon name={icons.play}/>
        "Replay"
      </button>
    </div>
  </div>
}

fn link_to(code: Str) -> Text {
  "{window.location.origin}{window.location.pathname}?dive={code}"
}

fn copy_text(text: Str, name: Str) {
  if await Clipboard.write(text) {
    toasts.show("{name} copied", kind: :success, duration: 3s)
  } else {
    select_code()
    toasts.show(
      "This browser wouldn't copy it. The code is selected for you to copy.",
      kind: :error,
    )
  }
}

fn select_code() {
  code = document.get_element_by_id("code") else return
  if document.get_selection() is some(selection) { selection.select_all_children(code) }
  Window.scroll_into_view("code")
}
