import ./frame { Pitch, Window, window_samples }

pub fn window_at(samples: [i16], middle: Int) -> Window {
  var window = [i16(0); window_samples]
  window[..].copy_from(samples[middle - window_samples / 2..middle + window_samples / 2])
  window
}

pub fn hz_of(pitch: Pitch) -> F64 { 60.0 * (F64(pitch) / 256.0).exp2() }

pub fn root_mean_square(samples: [i16]) -> F64 {
  (F64(samples.sum(sample => Int(sample) * sample)) / F64(samples.size)).sqrt()
}
