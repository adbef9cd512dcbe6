// Writes the link to a dive or a race, and finds them again in an address or a message.
import url
import ./recording { Recording }
import ./replay_code

pub fn query_for(dive: Recording, rival: Recording?) -> Text {
  query = "?dive={replay_code.write(dive)}"
  if rival is some(theirs) { "{query}&rival={replay_code.write(theirs)}" } else { query }
}

// The text that a dive is to be looked for in, and the rival's code if one was named.
pub data Link { dive: Text, rival: Text? }

// The rival's code is taken out of the text, so that it can't play as the dive.
pub fn in_message(message: Str) -> Link {
  claim never panics
  claim match message.cut_text("rival=") {
    (_, none) => result == Link { dive: message, rival: none }
    (start, some(rest)) => result.rival is some(run)
      and is_first_run(run, rest)
      and result.dive.bytes == start.bytes + "rival=".bytes + rest.bytes[run.size..]
  }

  (before, some(after)) = message.cut_text("rival=") else return Link { dive: message, rival: none }
  end = after.bytes.find_where(replay_code.is_separator) else after.size
  Link { dive: "{before}rival={after[end..]}", rival: after[..end] }
}

spec fn is_first_run(run: [u8], text: [u8]) -> Bool {
  text.starts_with(run)
    and (every byte in run { is_letter_or_digit(byte) })
    and (run.size == text.size or not is_letter_or_digit(text[run.size]))
}

spec fn is_letter_or_digit(byte: u8) -> Bool {
  '0' <= byte <= '9' or 'A' <= byte <= 'Z' or 'a' <= byte <= 'z'
}

// The dive is looked for in just the same text as if the rival's code had never been there.
pub proof fn the_rival_has_no_say_in_the_dive(message: Str) {
  spec rest = in_message(message).dive
  claim in_message(rest).dive == rest and (in_message(rest).rival else "") == ""
}

// In an address, only `dive=` can hold the dive. Returns none if there isn't one.
pub fn in_address(address: Str) -> Link? {
  Link { dive: rest, rival } = in_message(address)
  query = try rest.cut('#').0.cut('?').1
  dive = try url.find_param(query, "dive")

  // An app that escaped the `&` has left the rival inside the dive.
  if rival is none { in_message(dive) } else { Link { dive, rival } }
}

pub type Mismatch = empty | damaged | other_edition | other_site

pub fn read_rival(code: Str, dive: Recording) -> Recording {
  claim never panics
  claim succeeds == (replay_code.read(code) returns found and found.site == dive.site)
  claim if succeeds { result == replay_code.read(code) }

  if code.is_empty() { fail Mismatch.empty }
  rival = replay_code.read(code) catch flaw {
    fail if flaw == :other_edition { Mismatch.other_edition } else { Mismatch.damaged }
  }

  if rival.site != dive.site { fail Mismatch.other_site }
  rival
}

pub proof fn a_race_reads_back(dive: Recording, rival: Recording) {
  require rival.site == dive.site

  spec found = in_message(query_for(dive, rival))
  claim if replay_code.find_in(found.dive) returns _ {
    replay_code.read_message(found.dive) == dive
  }

  claim found.rival is some(code) and read_rival(code, dive) == rival

  (mine, theirs) = (replay_code.write(dive), replay_code.write(rival))
  query = query_for(dive, rival)
  replay_code.a_link_plays(mine, "rival=", "?dive={mine}&rival=")
  replay_code.a_link_plays(theirs, "", "?dive={theirs}&")
  prove query.bytes[mine.size + 7..mine.size + 13] == "rival=".bytes
  prove every i in 6..mine.size + 12 { query[i] != '=' }
  prove query.cut_text("rival=").0.size == mine.size + 7
  prove found.dive == "?dive={mine}&rival="
}
