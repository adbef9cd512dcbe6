// The page's own address, which brings a friend's dive in and starts each link that goes out.
import browser
import router
import ../rules/link
import ../rules/recording { Recording }
import ./game
import ./replay_form

pub fn link_to(recording: Recording, rival: Recording?) -> Text {
  query = link.query_for(recording, rival)
  "{window.location.origin}{window.location.pathname}{query}"
}

// A link with a code in it plays at once. If the code is bad, it's left in the form with the
// reason.
task follow_link {
  found = link.in_address(router.url) else return
  replay_form.fill(if found.rival is none { found.dive } else { window.location.search })
  replay_form.follow(found)

  // A friend's code shouldn't stay in the address during a dive of the player's own.
  await until game.phase is :diving | :paused and not game.session.is_replay()

  // The path alone won't do, since one that starts with two slashes would be read as a host.
  address = URL(document.url)
  address.search = ""
  address.hash = ""
  window.history.replace_state(window.history.state, "", address)
}
