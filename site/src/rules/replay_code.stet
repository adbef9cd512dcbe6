// Writes a recording as a code of letters and digits, and reads it back.
//
// A code is a row of words, each of which is two digits in base 62. The first is a check on the
// rest. Then come the edition and site, the depth at the end, the number of presses, and the depth
// of each press. The edition's digit also says which way the pointer turned.
import ./camera { Direction }
import ./plane { Depth }
import ./recording { Recording }
import ./sites { Site }

// Raise this with any change to the rules that would make an old code play out differently.
const edition = 1

const base = 62

// This is the largest prime that fits in a word.
const check_modulus = 3833

type Digit = Int where 0 <= it < base
type Word = Int where 0 <= it < base * base

pub type Flaw = not_a_code | damaged | other_edition

// Counterclockwise dives have the upper half of the digits. So a page from before they existed says
// that one is from another edition, and not that it's damaged.
table edition_digit(direction: Direction) -> Digit {
  :clockwise        => edition
  :counterclockwise => edition + base / 2
}

// This dive goes from the whole set to the sea floor.
pub const example =
  "Jk10mO0b0z2G3e4i5k7F8D9TAbBWD8E4FgGiIIJSL0MJNpP1QSSBTXV3VpX2XyZVaScAdkf2gki0jckPlg"

// Reads whatever a player was sent: a code, a link, or a message that has one in it.
pub fn read_message(message: Str) -> Recording {
  claim never panics

  // A code or a link by itself comes first, even if spaces have got into the code.
  claim if read(find_in(message)) returns whole { succeeds and result == whole }

  // Failing that, it's the first unbroken run of letters and digits that's a good code.
  spec runs = message.bytes.split_where(is_separator)
  claim if read(find_in(message)) fails flaw {
    if runs.first_where(run => read(run) succeeds) is some(first) {
      succeeds and result == read(first)
    } else if runs.any(run => read(run) fails :other_edition) {
      fails :other_edition
    } else {
      fails found and found == flaw
    }
  }

  read(find_in(message)) catch flaw {
    var reason = flaw
    for run in message.bytes.split_where(is_separator) {
      return read(run) catch found {
        if found == :other_edition { reason = found }
        continue
      }
    }

    fail reason
  }
}

// No code has such a byte in it, so one ends a code in a link or a sentence.
pub fn is_separator(byte: u8) -> Bool { byte is not '0'..='9' | 'A'..='Z' | 'a'..='z' }

// Takes the code out of a link, and drops any spaces or line breaks that it picked up on the way.
pub fn find_in(pasted: Str) -> Text {
  claim never panics

  (before, after) = pasted.cut_text("dive=")
  (code, _) = (after else before).cut('&')
  code.words().list().join("")
}

pub fn write(recording: Recording) -> Text {
  claim read(result) == recording

  body = body_of(recording)
  spell([check_of(body)] + body)
}

pub fn read(code: [u8]) -> Recording {
  claim never panics

  words = words_in(code) else fail Flaw.not_a_code
  if words.size < 4 { fail Flaw.not_a_code }
  if words[0] != check_of(words[1..]) { fail Flaw.damaged }
  direction = direction_for(words[1] / base) else fail Flaw.other_edition
  recording_in(words[1..], direction) else fail Flaw.damaged
}

// A slip in copying a code never gives some other dive.
pub proof fn one_wrong_character_is_refused(good: Str, bad: Str, at: Int) {
  require read(good) succeeds
  require bad.size == good.size, 0 <= at < good.size, bad[at] != good[at]
  require every i in 0..good.size { i == at or bad[i] == good[i] }
  claim read(bad) fails

  if words_in(good) is some(right) and words_in(bad) is some(wrong) {
    word = at / 2
    prove every i in 0..right.size { i == word or right[i] == wrong[i] }

    // That word differs in just one digit, so by at most 61 × 62, which is less than the modulus.
    prove 0 < (right[word] - wrong[word]).abs() < check_modulus
    if word > 0 { one_word_changes_the_check(right[1..], wrong[1..], word - 1) }
  }
}

pub proof fn a_missing_end_is_refused(whole: Str, start: Str) {
  require read(whole) succeeds
  require start.size < whole.size, whole.starts_with(start)
  claim read(start) fails
}

// Nor does searching a message turn either of those slips into a dive.
pub proof fn a_missing_end_plays_nothing(whole: Str, start: Str) {
  require read(whole) succeeds
  require start.size < whole.size, whole.starts_with(start)
  claim if find_in(start) returns _ { read_message(start) fails }

  a_missing_end_is_refused(whole, start)
  stays_whole(start)
}

pub proof fn one_wrong_character_plays_nothing(good: Str, bad: Str, at: Int) {
  require read(good) succeeds
  require bad.size == good.size, 0 <= at < good.size, bad[at] != good[at]
  require every i in 0..good.size { i == at or bad[i] == good[i] }
  claim if find_in(bad) returns _ { read_message(bad) fails }

  one_wrong_character_is_refused(good, bad, at)
  prove every byte in good.bytes { not is_separator(byte) }
  if is_separator(bad[at]) {
    (start, end) = (bad.bytes[..at], bad.bytes[at + 1..])
    prove start == good.bytes[..at] and end == good.bytes[at + 1..]
    prove read(start) fails
    a_missing_start_is_refused(good, at + 1)
    stays_whole(start)
    stays_whole(end)
    prove bad.bytes.split_where(is_separator) == [start, end]
    if bad[at].is_space() {
      prove bad.bytes.word_list().join("") == start + end
      prove find_in(bad) == start + end
    } else if bad[at] == '&' {
      prove find_in(bad) == start
    } else {
      prove bad.bytes.word_list().join("") == bad
      prove find_in(bad) == bad or find_in(bad) == end
    }
  } else {
    stays_whole(bad)
    prove find_in(bad) == bad
  }
}

// A link's code plays, whatever comes after its `&`.
pub proof fn a_link_plays(code: Str, rest: Str, message: Str) {
  require read(code) succeeds, message == "?dive={code}&{rest}"
  claim if find_in(message) returns _ { read_message(message) == read(code) }
  claim every byte in code.bytes { not is_separator(byte) }

  stays_whole(code)
  prove message.bytes[1..6] == "dive=".bytes
  prove message.cut_text("dive=").0.size == 1
  prove find_in(message) == code
}

// The count of presses comes just before them, and no later word could pass for it.
proof fn a_missing_start_is_refused(whole: [u8], from: Int) {
  require read(whole) succeeds, 0 < from <= whole.size
  claim read(whole[from..]) fails

  if words_in(whole) is some(all) and words_in(whole[from..]) is some(rest) {
    lost = from / 2
    prove every i in 0..rest.size { rest[i] == all[i + lost] }
    prove every i in 4..all.size { all[i] > 0 and (i == 4 or all[i - 1] < all[i]) }
    if rest.size > 4 and read(whole[from..]) succeeds { prove rest[4] < rest[2] }
  }
}

proof fn stays_whole(text: [u8]) {
  require every byte in text { not is_separator(byte) }
  claim text.split_where(is_separator) == [text]
  claim text.word_list().join("") == text
}

fn body_of(recording: Recording) -> List<Word> {
  claim result.size == recording.presses.size + 3
  claim result[0] == edition_digit(recording.direction) * base + Int(recording.site)
  claim result[1] == recording.end and result[2] == recording.presses.size
  claim every i, press in recording.presses { result[i + 3] == press }

  var body: List<Word> = [
    edition_digit(recording.direction) * base + Int(recording.site),
    recording.end,
    recording.presses.size,
  ]
  for press in recording.presses { body.push(press) }
  body
}

fn direction_for(digit: Digit) -> Direction? {
  Direction.all.first_where(direction => edition_digit(direction) == digit)
}

fn recording_in(body: [Word], direction: Direction) -> Recording? {
  require body.size >= 3

  site = try Site.all.get(body[0] % base)
  end = try Depth.of(body[1])
  if body[2] != body.size - 3 { return none }

  var presses = List<Depth>()
  for word in body[3..] { presses.push(try Depth.of(word)) }
  if not recording.is_in_order(site, presses, end) { return none }
  Recording { site, direction, presses, end }
}

spec fn checksum(body: [Word]) -> Int {
  claim 0 <= result < check_modulus

  last = body.last() else return 0
  (checksum(body[..body.size - 1]) * 101 + last) % check_modulus
}

proof fn one_word_changes_the_check(a: [Word], b: [Word], at: Int) {
  require a.size == b.size, 0 <= at < a.size, 0 < (a[at] - b[at]).abs() < check_modulus
  require every i in 0..a.size { i == at or a[i] == b[i] }
  claim checksum(a) != checksum(b)
  decreases a.size

  last = a.size - 1
  if at < last { one_word_changes_the_check(a[..last], b[..last], at) }
}

// Each word has its own weight, so a changed digit or two swapped words change the check.
fn check_of(body: [Word]) -> Word {
  claim result == checksum(body)

  var check = 0
  for word in body { check = (check * 101 + word) % check_modulus }
  check
}

spec fn spells(code: [u8], words: [Word]) -> Bool {
  code.size == 2 * words.size and every i, word in words {
    code[2 * i] == letter_for(word / base) and code[2 * i + 1] == letter_for(word % base)
  }
}

fn spell(words: [Word]) -> Text {
  claim spells(result, words)

  var code = ""
  for word in words {
    code.push(letter_for(word / base))
    code.push(letter_for(word % base))
  }

  code
}

fn words_in(code: [u8]) -> List<Word>? {
  claim if result is some(words) { spells(code, words) }
  claim every words: List<Word> {
    if spells(code, words) { result == words }
  }

  if code.size % 2 != 0 { return none }
  var words = List<Word>()
  for i in 0..code.size / 2 {
    high = try digit_for(code[2 * i])
    low = try digit_for(code[2 * i + 1])
    words.push(high * base + low)
  }

  words
}

fn letter_for(digit: Digit) -> u8 {
  match digit {
    0..=9 => '0' + u8(digit)
    10..=35 => 'A' + u8(digit - 10)
    else => 'a' + u8(digit - 36)
  }
}

fn digit_for(letter: u8) -> Digit? {
  match letter {
    '0'..='9' => Int(letter - '0')
    'A'..='Z' => Int(letter - 'A') + 10
    'a'..='z' => Int(letter - 'a') + 36
    else => none
  }
}
