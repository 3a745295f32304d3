test "a short sine is the table's, but for the one that's left out at the crest" {
  for position in u16(0)..1024 {
    expect i32(short_sine(position)) + i32(Int(position == crest))
      == fixed.sine(u32(position) << 22)
  }
}
