// Says why a race's link is playing without its rival.
import widgets/toasts
import ../rules/link { Mismatch }
import ./game

table reason_for(mismatch: Mismatch) -> Str {
  :empty         => "The rival's code is missing"
  :damaged       => "The rival's code is damaged or cut short"
  :other_edition => "The rival's code is from another edition of the game"
  :other_site    => "The rival's dive is from another site"
}

pub action show(mismatch: Mismatch) {
  restart if running

  // A link that's opened in the background gets no frames, so its notice waits until it's seen.
  _ = await Window.next_frame()
  notice = "{reason_for(mismatch)}, so this dive plays alone."
  _ = await toasts.show_with_button(notice, "OK", kind: :warning)
}

// The notice goes with the replay that it's about, so it's never in the way of the player's dive.
task withdraw {
  run while not game.session.is_replay()

  show.stop()
}
