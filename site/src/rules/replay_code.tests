const sample = Recording {
  site: :seahorses,
  direction: :clockwise,
  presses: [600, 601, 1234, 2999],
  end: 3000,
}

fn is_refused(code: Str) -> Bool {
  _ = read(code) catch _ { return true }
  false
}

fn signed(body: List<Word>) -> Text { spell([check_of(body)] + body) }

// The body is 62, 124, 1 and 61, and ((62 × 101 + 124) × 101 + 1) × 101 + 61 leaves 1913.
test "a code is spelled as it always has been" {
  expect spell([63, 62, 1, 61, 3843]) == "1110010zzz"
  expect write(Recording { site: :island, direction: :clockwise, presses: [61], end: 124 })
    == "Ur1020010z"
}

// The body is 32 × 62 + 3, 400, 2, 340 and 361.
test "a counterclockwise code differs only in its check and its edition's digit" {
  dive = Recording { site: :lightning, direction: :clockwise, presses: [340, 361], end: 400 }
  expect write(dive) == "IF136S025U5p"
  expect write(Recording { ..dive, direction: :counterclockwise }) == "pUW36S025U5p"
}

test "a code reads back as it was written" (site: Site, direction: Direction, depths: List<Depth>) {
  presses = Set.of(depths).keys().filter(depth => site.depth <= depth < 3000).sorted()
  recording = Recording { site, direction, presses, end: 3000 }
  expect read(write(recording)) == recording
}

test "a dive with a press on every tick has a code" {
  presses: List<Depth> = List.filled_by(2950, i => 50 + i)
  recording = Recording { site: :island, direction: :clockwise, presses, end: 3000 }
  expect read(write(recording)) == recording
}

test "a code with any one character wrong is refused" {
  code = write(Recording { ..sample, direction: each(Direction.all) })
  for at in 0..code.size {
    for digit in 0..base {
      letter = letter_for(digit)
      if letter != code[at] {
        expect is_refused("{code[..at]}{Char(letter)}{code[at + 1..]}")
      }
    }
  }
}

test "a code that's been cut short is refused" {
  code = write(sample)
  for size in 0..code.size { expect is_refused(code[..size]) }
}

test "a code with a good check is still refused if no dive could have made it" {
  expect not is_refused(signed([62, 100, 2, 60, 70]))
  expect read(signed([62, 100, 2, 70, 60])) fails Flaw.damaged
  expect read(signed([62, 100, 2, 60, 60])) fails Flaw.damaged
  expect read(signed([62, 100, 2, 60, 100])) fails Flaw.damaged
  expect read(signed([62, 100, 2, 49, 70])) fails Flaw.damaged
  expect read(signed([62, 100, 3, 60, 70])) fails Flaw.damaged
  expect read(signed([62, 3001, 0])) fails Flaw.damaged
  expect read(signed([62, 49, 0])) fails Flaw.damaged
  expect read(signed([66, 3000, 0])) fails Flaw.damaged
}

expect read(signed([0, 100, 0])) fails Flaw.other_edition
expect read(signed([124, 100, 0])) fails Flaw.other_edition

test "only two digits are this edition's" {
  for digit in 0..base {
    code = signed([digit * base, 100, 0])
    match digit {
      1 => expect read(code).direction == :clockwise
      32 => expect read(code).direction == :counterclockwise
      else => expect read(code) fails Flaw.other_edition
    }
  }
}

expect read("hello there!") fails Flaw.not_a_code

test "no text makes the reader panic" (text: Text) { _ = is_refused(text) }

expect find_in("  ab12\ncd34 ") == "ab12cd34"
expect find_in("Look: https://example.com/shore/?dive=ab12&from=mail") == "ab12"

test "a code is found between any two characters but ASCII letters and digits" (
  before: Text,
  left: Char,
  right: Char,
  after: Text,
) {
  message = "{before}{left}{write(sample)}{right}{after}"
  if [left, right].all(mark => mark is not '0'..='9' | 'A'..='Z' | 'a'..='z') {
    expect read_message(message) == sample
  }
}

test read_message {
  "见{write(sample)}。"                                  => sample
  "XH236S025U5p or {write(sample)}"                      => sample
  "dive=XH236S025U5p&or={write(sample)}"                 => sample
  "IF136S025U5p was mine. Try /?dive={write(sample)}&x=" => sample
}

expect read_message("XH236S 025U5p") fails Flaw.other_edition
expect read_message("IF136S025U5q, XH236S025U5p, hi") fails Flaw.other_edition
expect read_message("try IF136S 025U5p now") fails Flaw.damaged
expect read_message("") fails Flaw.not_a_code

test "a slip in a code plays nothing, even in a sentence" {
  code = write(sample)
  for at in 0..code.size {
    expect read_message("try {code[..at]} now") fails
    for wrong in ["", " ", "&", "=", ".", "é", "x"] {
      expect read_message("try {code[..at]}{wrong}{code[at + 1..]} now") fails
    }
  }
}
