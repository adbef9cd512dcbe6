// Writes the link to a dive or a race, and finds them again in an address or a message.
import url
import ./recording { Recording }
import ./replay_code

pub fn query_for(dive: Recording, rival: Recording?) -> Text {
  query = "?dive={replay_code.write(dive)}"
  if rival is some(theirs) { "{query}&rival={replay_code.write(theirs)}" } else { query }
}

// The text that a dive is to be looked for in, and the rival's code if one was named.
pub data Link { dive: Text, rival: Text? }

const code_characters = ascii_set_where(c => c is '0'..='9' | 'A'..='Z' | 'a'..='z')

// The rival's code is taken out of the text, so that it can't play as the dive.
pub fn in_message(message: Str) -> Link {
  (before, some(after)) = message.cut_text("rival=") else return Link { dive: message, rival: none }
  end = after.bytes.skip(0, code_characters)
  Link { dive: "{before}rival={after[end..]}", rival: after[..end] }
}

// In an address, only `dive=` can hold the dive. Returns none if there isn't one.
pub fn in_address(address: Str) -> Link? {
  Link { dive: rest, rival } = in_message(address)
  query = try rest.cut('#').0.cut('?').1
  dive = try url.find_param(query, "dive")

  // An app that escaped the `&` has left the rival inside the dive.
  if rival is none { in_message(dive) } else { Link { dive, rival } }
}

pub type Mismatch = empty | damaged | other_edition | other_site

pub fn read_rival(code: Str, dive: Recording) -> Recording {
  if code.is_empty() { fail Mismatch.empty }
  rival = replay_code.read(code) catch flaw {
    fail if flaw == :other_edition { Mismatch.other_edition } else { Mismatch.damaged }
  }

  if rival.site != dive.site { fail Mismatch.other_site }
  rival
}
