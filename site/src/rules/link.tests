import ./camera { Direction }
import ./plane { Depth }
import ./sites { Site }

const mine = Recording { site: :lightning, direction: :clockwise, presses: [], end: 855 }
const theirs = Recording { site: :lightning, direction: :clockwise, presses: [340, 361], end: 400 }

expect query_for(mine, theirs) == "?dive=W113Dn00&rival=IF136S025U5p"
expect query_for(mine, none) == "?dive=W113Dn00"

test in_message {
  "W113Dn00"                => Link { dive: "W113Dn00", rival: none }
  "a&rival=IF13. Your turn" => Link { dive: "a&rival=. Your turn", rival: "IF13" }
  "rival=IF13 6S"           => Link { dive: "rival= 6S", rival: "IF13" }
  "rival= IF13"             => Link { dive: "rival= IF13", rival: "" }
  "rival=a&rival=b"         => Link { dive: "rival=&rival=b", rival: "a" }
  "见rival=Az09é"           => Link { dive: "见rival=é", rival: "Az09" }
  "dive=same&rival=same"    => Link { dive: "dive=same&rival=", rival: "same" }
}

test in_address {
  "/"                    => none
  "/?rival=b"            => none
  "/#?dive=a"            => none
  "/?dive=a+b%20c&x=d"   => Link { dive: "a b c", rival: none }
  "/?dive=a&rival=b)."   => Link { dive: "a", rival: "b" }
  "/?rival=b&dive=a#top" => Link { dive: "a", rival: "b" }
  "/?dive=a&rival"       => Link { dive: "a", rival: none }
  "/?dive=a&rival=%62"   => Link { dive: "a", rival: "" }
  "/?dive=a&amp;rival=b" => Link { dive: "a", rival: "b" }
  "/?dive=a#rival=b"     => Link { dive: "a", rival: "b" }
  "/?dive=rival=b"       => Link { dive: "rival=", rival: "b" }
  "/?dive=a%20rival=b"   => Link { dive: "a rival=", rival: "b" }
  "/?dive=a%26rival%3Db" => Link { dive: "a&rival=", rival: "b" }
}

expect read_rival("IF136S025U5p", mine) == theirs
expect read_rival("", mine) fails Mismatch.empty
expect read_rival("IF136S025U5q", mine) fails Mismatch.damaged
expect read_rival("IF1", mine) fails Mismatch.damaged
expect read_rival("XH236S025U5p", mine) fails Mismatch.other_edition
expect read_rival("HN106I00", mine) fails Mismatch.other_site

fn dive_at(site: Site, direction: Direction, depths: [Depth]) -> Recording {
  presses = Set.of(depths).keys().filter(depth => site.depth <= depth < 3000).sorted()
  Recording { site, direction, presses, end: 3000 }
}

test "a race's link reads back as both its dives, opened or pasted" (
  site: Site,
  own_direction: Direction,
  rival_direction: Direction,
  own_presses: List<Depth>,
  rival_presses: List<Depth>,
) {
  own = dive_at(site, own_direction, own_presses)
  rival = dive_at(site, rival_direction, rival_presses)
  address = "/games/shore/{query_for(own, rival)}"
  for found in [in_address(address), in_message("ha! https://x.example{address}. Your turn")] {
    Link { dive, rival: some(code) } = found else panic("there should be a rival")
    expect replay_code.read_message(dive) == own and read_rival(code, own) == rival
  }
}

test "however the dive's code is spoiled, the rival never plays in its place" {
  code = replay_code.write(mine)
  for at in 0..code.size {
    for wrong in ["", " ", "&", "=", "#", "%", ".", "é", "x"] {
      address = "/?dive={code[..at]}{wrong}{code[at + 1..]}&rival=IF136S025U5p"
      expect replay_code.read_message(in_message(address).dive) fails
      expect replay_code.read_message(in_address(address)?.dive else "") fails
    }
  }
}

test "no text makes either reader panic" (text: Text) {
  _ = in_message("rival={text}")
  _ = in_address("?dive={text}")
}
