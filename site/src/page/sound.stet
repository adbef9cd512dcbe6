// The dive's sounds. Rich coast plays a tune that climbs with the detail, and a blank view thuds.
import browser
import storage
import ../rules/dive { Dive }
import ../rules/tally
import ./game

live muting = storage.slot("is_muted", false)

pub live is_muted = @muting.value

pub fn toggle() { @muting.set(not @is_muted) }

var audio: AudioContext? = none

// A browser allows sound only once a click or a key press has asked for it. Escape doesn't count.
task wake_on_input {
  document.on_click(_ => wake())
  document.on_keydown(event => if event.key != "Escape" { wake() })
  await until false
}

// A browser that refuses never answers, so each try replaces the last.
action wake() {
  restart if running

  if @audio is none and window.supports("AudioContext") { @audio = AudioContext() }
  context = @audio else return
  if context.state != :running {
    await context.resume() catch _ {}
  }
}

// The pitch is in semitones above the A below middle C.
data Note { pitch: Int, volume: F64, seconds: F64, delay: F64 = 0.0 }

const pentatonic = [0, 3, 5, 7, 10]
const melody = [0, 2, 1, 3, 0, 4, 2, 1]

fn note_for(beat: Int, shore: Int, is_rich: Bool) -> Note {
  if not is_rich {
    return Note { pitch: -14 - beat % 2, volume: 0.22, seconds: 0.3 }
  }

  step = shore / 12 + melody[beat % melody.size]
  Note { pitch: 12 * (step / 5) + pentatonic[step % 5], volume: 0.06, seconds: 1.3 }
}

live beat = game.session.dive().sights.size / 3
live press_count = game.session.playthrough.presses.size

task play_beats {
  run while game.phase == :diving
  restart on @beat

  dive: Dive = game.session.dive()
  shore = dive.survey.share(:shore)
  play(note_for(@beat, shore, tally.is_rich(shore, dive.level())))
}

task play_presses {
  run while game.phase == :diving

  loop {
    heard = @press_count

    // The count falls when a replay gives way to a race.
    await until @press_count != heard
    if @press_count > heard { play(Note { pitch: 31, volume: 0.1, seconds: 0.25 }) }
  }
}

task play_ending {
  run while game.phase is :ending(_)

  pitches = if game.session.dive().tally.air > 0 { [3, 10, 15, 19] } else { [7, 3, 0, -5] }
  for i, pitch in pitches {
    play(Note { pitch, volume: 0.1, seconds: 2.0, delay: 0.16 * F64(i) })
  }
}

fn play(note: Note) {
  context = @audio else return
  if @is_muted or context.state != :running { return }
  start = context.current_time + note.delay
  tone =
    OscillatorNode(context, frequency: 220.0 * (F64(note.pitch) / 12.0).exp2(), type: :triangle)
  volume = GainNode(context, gain: 0.0)
  volume.gain.set_value_at_time(0.0, start)
  volume.gain.linear_ramp_to_value_at_time(note.volume, start + 0.012)
  volume.gain.exponential_ramp_to_value_at_time(0.0005, start + note.seconds)
  tone.connect(volume)
  volume.connect(context.destination)
  tone.start(start)
  tone.stop(start + note.seconds)
}

test "richer coast plays higher, and a blank view lower than any coast" (beat: u8) {
  expect note_for(beat, 80, true).pitch > note_for(beat, 10, true).pitch
  expect note_for(beat, 0, false).pitch < 0 <= note_for(beat, 5, true).pitch
}
