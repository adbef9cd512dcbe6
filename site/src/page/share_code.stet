// A dive's replay code on the results, and the buttons that copy it or play it again.
import browser
import icons { Icon }
import widgets/toasts
import ../rules/recording { Recording }
import ../rules/replay_code
import ./address
import ./game

pub view ShareCode(recording: Recording, rival: Recording?) {
  live code = replay_code.write(recording)

  <div class="share">
    <span class="caption">"Replay code"</span>
    <code id="code">{@code}</code>
    <div class="line">
      <button on.click={await copy_text(address.link_to(recording, rival), "Link")}>
        <Icon name={icons.link}/>"Copy link"
      </button>
      <button on.click={await copy_text(@code, "Code")}>
        <Icon name={icons.clipboard}/>"Copy code"
      </button>
      <button on.click={game.watch(recording, rival)}>
        <Icon name={icons.play}/>
        "Replay"
      </button>
    </div>
  </div>
}

fn copy_text(text: Str, name: Str) {
  if await Clipboard.write(text) {
    toasts.show("{name} copied", kind: :success, duration: 3s)
  } else {
    select_code()
    toasts.show(
      "This browser wouldn't copy it. The code is selected for you to copy.",
      kind: :error,
    )
  }
}

fn select_code() {
  code = document.get_element_by_id("code") else return
  if document.get_selection() is some(selection) { selection.select_all_children(code) }
  Window.scroll_into_view("code")
}
