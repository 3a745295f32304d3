// Returns a hash of the values, so that what two builds made can be compared.
pub fn digest(values: [i16]) -> Text {
  var hash = u64(0xcbf2_9ce4_8422_2325)
  for value in values { hash = (hash ^ u64(u16.wrap(value))) *% 0x100_0000_01b3 }
  hash.hex(16)
}
