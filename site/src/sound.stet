// The studio's bleeps, and the band.
import browser
import storage
import ./broadcast
import ./drawing/choreography { step_beats, step_ms }
import ./rules/game { Move }
import ./session

live setting = storage.slot("sound", true)
pub live is_on = @setting.value

pub fn toggle() { @setting.set(not @is_on) }

// A browser allows sound only after a click or a key press, so this is made for the first note.
var audio: AudioContext? = none

fn speakers() -> AudioContext? {
  if not @is_on or not window.supports("AudioContext") { return none }
  if @audio is none and window.navigator.user_activation.has_been_active { @audio = AudioContext() }

  @audio
}

// `pitch` is in semitones from middle C, and the note slides by `bend` more as it fades.
fn note(pitch: Int, seconds: F64, delay: F64 = 0.0, bend: Int = 0) {
  context = speakers() else return
  start = context.current_time + delay
  tone = OscillatorNode(context, type: :triangle)
  tone.frequency.set_value_at_time(frequency(pitch), start)
  tone.frequency.exponential_ramp_to_value_at_time(frequency(pitch + bend), start + seconds)
  volume = GainNode(context)
  volume.gain.set_value_at_time(0.12, start)
  volume.gain.exponential_ramp_to_value_at_time(0.001, start + seconds)
  tone.connect(volume)
  volume.connect(context.destination)
  tone.start(start)
  tone.stop(start + seconds)
}

fn frequency(pitch: Int) -> F64 { 261.63 * (F64(pitch) / 12.0).exp2() }

fn run_of(pitches: [Int], gap: F64) {
  for index, pitch in pitches { note(pitch, 0.3, delay: F64(index) * gap) }
}

// This is called once the move has been made.
pub fn announce(move: Move) {
  game = session.game
  match move {
    :flash => note(36, 0.25, bend: -40)
    :pin(_, _) => note(12, 0.08, bend: 5)
    :set_lens(_, lens) => note(7 + 4 * Int(lens), 0.08)
    :set_aim(_, aim) => note(9, 0.12, bend: 4 * Int(aim.hours))
    :check => {
      if game.wrong_count() == 0 { run_of([12, 16, 19], 0.08) } else { run_of([3, -2], 0.14) }
    }
    :go_live => run_of([12, 12, 12, 24], 0.22)
    :next_cue if game.phase == :wrapped => run_of([0, 4, 7, 12, 7, 12, 16, 19], 0.09)
    else => {}
  }
}

// The root of each cue's chord, and a riff to play over it, with two notes to the beat.
const roots = [0, 5, 0, 7, 5, 0, 7, 0]
const riff = [12, 16, 19, 16, 21, 19, 16, 19, 12, 16, 19, 21, 24, 21, 19, 24]

// The band plays a clean cut's tune once through, and groans at a miss.
task band {
  restart on broadcast.dancing

  index = broadcast.dancing else return
  if session.game.cuts[index].verdict != :whole {
    for count in 0..3 { note(-1 - count, 0.5, delay: F64(count) * 0.3, bend: -1) }
    return note(-4, 1.2, delay: 0.9, bend: -4)
  }

  for count, pitch in riff {
    note(roots[index] + pitch - 5, 0.25)
    if count % 2 == 0 {
      note(roots[index] - (if count % 4 == 0 { 17 } else { 10 }), 0.35)
    }

    await sleep(Duration.from_ms(step_ms / step_beats / 2))
  }
}
