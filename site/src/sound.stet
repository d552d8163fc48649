// The game's noises, each of which is one tone that slides from one pitch to another.
import browser
import storage
import ./tumble { Happening }

pub table Noise | wave: OscillatorType | from: F64 | to: F64 | seconds: F64 | volume: F64 {
  whoosh        | :sine                | 220.0     | 760.0   | 0.45         | 0.08
  splat         | :triangle            | 260.0     | 45.0    | 0.2          | 0.35
  stick         | :sine                | 190.0     | 90.0    | 0.07         | 0.14
  pop           | :sine                | 380.0     | 1100.0  | 0.07         | 0.16
  splash        | :triangle            | 500.0     | 1500.0  | 0.18         | 0.1
  chime         | :sine                | 1319.0    | 1319.0  | 0.7          | 0.08
  whistle       | :sine                | 1300.0    | 300.0   | 0.9          | 0.07
  thud          | :sine                | 130.0     | 40.0    | 0.2          | 0.35
}

pub table noise_of(happening: Happening) -> Noise? {
  :hit_tower(_)  => :splat
  :brushed(_)    => none
  :stuck(_)      => :stick
  :let_go(_)     => :pop
  :rinsed(_)     => :splash
  :lost_hold(_)  => :whistle
  :hit_street(_) => :thud
}

live setting = storage.slot("sound", true)
pub live is_on = @setting.value

// A browser allows sound only after a click or a key press, so this is made for the first noise.
var audio: AudioContext? = none

pub fn toggle() { @setting.set(not @is_on) }

pub fn play(noise: Noise) {
  if not @is_on { return }
  if @audio is none and window.supports("AudioContext") { @audio = AudioContext() }
  context = @audio else return
  (start, end) = (context.current_time, context.current_time + noise.seconds)
  tone = OscillatorNode(context, type: noise.wave)
  tone.frequency.set_value_at_time(noise.from, start)
  tone.frequency.exponential_ramp_to_value_at_time(noise.to, end)
  volume = GainNode(context)
  volume.gain.set_value_at_time(noise.volume, start)
  volume.gain.exponential_ramp_to_value_at_time(0.002, end)
  tone.connect(volume)
  volume.connect(context.destination)
  tone.start(start)
  tone.stop(end)
}
