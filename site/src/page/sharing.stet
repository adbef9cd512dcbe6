// Replay codes on their way out to a friend, and on their way in.
import browser
import icons { Icon }
import router
import widgets/toasts
import ../rules/link { Link, Mismatch }
import ../rules/logbook { Entry }
import ../rules/recording { Recording }
import ../rules/replay_code { Flaw }
import ./bests
import ./game

var pasted = ""
var flaw: Flaw? = none

table explanation(flaw: Flaw) -> Str {
  :not_a_code    => "That isn't a whole replay code. Paste the code or the link that you were sent."
  :damaged       => "That code is cut short or has a mistake in it. Try copying it again."
  :other_edition => "That code is from another edition of the game, so it would play out differently."
}

table reason_for(mismatch: Mismatch) -> Str {
  :empty         => "The rival's code is missing"
  :damaged       => "The rival's code is damaged or cut short"
  :other_edition => "The rival's code is from another edition of the game"
  :other_site    => "The rival's dive is from another site"
}

fn watch(text: Str) { follow(link.in_message(text)) }

fn follow(found: Link) {
  recording = replay_code.read_message(found.dive) catch reason { return refuse(reason) }
  (@pasted, @flaw) = ("", none)
  code = found.rival else return game.watch(recording, none)
  rival = link.read_rival(code, recording) catch reason {
    game.watch(recording, none)
    return explain(reason)
  }

  game.watch(recording, rival)
}

action explain(mismatch: Mismatch) {
  restart if running

  // A link that's opened in the background gets no frames, so its notice waits until it's seen.
  _ = await Window.next_frame()
  notice = "{reason_for(mismatch)}, so this dive plays alone."
  _ = await toasts.show_with_button(notice, "OK", kind: :warning)
}

// The notice goes with the replay that it's about, so it's never in the way of the player's dive.
task withdraw_notice {
  run while not game.session.is_replay()

  explain.stop()
}

fn race_best(best: Entry) {
  game.race_best(best) catch found { return refuse(found) }
  (@pasted, @flaw) = ("", none)
}

fn refuse(reason: Flaw) {
  @flaw = reason
  Window.focus("pasted")
  Window.scroll_into_view("flaw")
}

// A link with a code in it plays at once. If the code is bad, it's left in the form with the
// reason.
task follow_link {
  found = link.in_address(router.url) else return
  @pasted = if found.rival is none { found.dive } else { window.location.search }
  follow(found)

  // A friend's code shouldn't stay in the address during a dive of the player's own.
  await until game.phase is :diving | :paused and not game.session.is_replay()

  // The path alone won't do, since one that starts with two slashes would be read as a host.
  address = URL(document.url)
  address.search = ""
  address.hash = ""
  window.history.replace_state(window.history.state, "", address)
}

pub view ReplayForm() {
  <form on.submit={watch(@pasted)}>
    <label class="caption" for="pasted">"Replay a friend's dive"</label>
    <div class="line">
      <input
        id="pasted"
        placeholder="Paste a code or a link"
        autocomplete="off"
        autocapitalize="off"
        spellcheck="false"
        aria-invalid={@flaw is not none}
        value={@pasted}
        on.input={(@pasted, @flaw) = (value, none)}
      />
      <button disabled={@pasted.is_blank()}>"Watch"</button>
    </div>
    if @flaw is some(flaw) { <p id="flaw" role="alert">{explanation(flaw)}</p> }
    <div class="others">
      <button type="button" class="link" on.click={watch(replay_code.example)}>
        "Watch an example"
      </button>
      if bests.at(game.site) is some(best) {
        <div class="others">
          <button type="button" class="link" on.click={watch(best.code)}>
            "Watch your best here"
          </button>
          <button type="button" class="link" on.click={race_best(best)}>
            "Race your best here"
          </button>
        </div>
      }
    </div>
  </form>
}

pub view ShareCode(recording: Recording, rival: Recording?) {
  live code = replay_code.write(recording)

  <div class="share">
    <span class="caption">"Replay code"</span>
    <code id="code">{@code}</code>
    <div class="line">
      <button on.click={await copy_text(link_to(recording, rival), "Link")}>
        <Icon name={icons.link}/>"Copy link"
      </button>
      <button on.click={await copy_text(@code, "Code")}>
        <Icon name={icons.clipboard}/>"Copy code"
      </button>
      <button on.click={game.watch(recording, rival)}>
        <Icon name={icons.play}/>
        "Replay"
      </button>
    </div>
  </div>
}

fn link_to(recording: Recording, rival: Recording?) -> Text {
  query = link.query_for(recording, rival)
  "{window.location.origin}{window.location.pathname}{query}"
}

fn copy_text(text: Str, name: Str) {
  if await Clipboard.write(text) {
    toasts.show("{name} copied", kind: :success, duration: 3s)
  } else {
    select_code()
    toasts.show(
      "This browser wouldn't copy it. The code is selected for you to copy.",
      kind: :error,
    )
  }
}

fn select_code() {
  code = document.get_element_by_id("code") else return
  if document.get_selection() is some(selection) { selection.select_all_children(code) }
  Window.scroll_into_view("code")
}
