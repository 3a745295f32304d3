// Reads turns such as "- 7 7,40:12", where each word lists the candidates that pass, at level 0 or
// the one after a colon. Returns what was played at each, with X for a concealed turn, and the
// place at the end.
fn tracked(turns: Str) -> (Text, Place?) {
  var tracker = Tracker.new(), played = List<Text>()
  for word in turns.words() {
    var levels: Levels = [none; packet_bits]
    for candidate in word.split(',') {
      (number, level) = candidate.cut(':')
      levels[number.to_int() else continue] = u8((level else "0").to_int() else panic("a level"))
    }

    played.push(if tracker.choose(levels) is some(place) { "{place}" } else { "X" })
  }

  (played.join(" "), tracker.place)
}

test "the place starts at 0, and one pass there is enough" {
  expect tracked("") == ("", 0)
  expect tracked("0 - 0") == ("0 X 0", 0)
}

test "a move takes two passes running, of the same number" {
  expect tracked("95 95") == ("X 95", 95)
  expect tracked("7 - 7 8 7 0") == ("X X X X X 0", 0)
}

test "the place is kept for as long as it passes" {
  expect tracked("40 40 7,40 7,40") == ("X 40 40 40", 40)
  expect tracked("40 40 7,40:31 7,40:31") == ("X 40 40 40", 40)
}

test "it only moves after a concealed turn" {
  expect tracked("0,7 7 0,7") == ("0 X 0", 0)
  expect tracked("0,7 7 7") == ("0 X 7", 7)
}

test "of several that passed twice, the quietest in this turn is taken, and then the lowest" {
  expect tracked("3,7,40 5,7,40") == ("X 7", 7)
  expect tracked("7:1,40:31 5,7:31,40:30") == ("X 40", 40)
  expect tracked("7,40,95 7:9,40:8,95:8") == ("X 40", 40)
}

test "the link is lost at the 25th concealed turn running" {
  expect tracked("- ".repeat(24)).1 == 0
  expect tracked("- ".repeat(each(25, 26, 300))).1 is none
}

test "playing a candidate starts the count again" {
  (earlier, place) = each(("0 ", 0), ("7 7 ", 7), ("- - - 0 0 ", 0))
  start = "- ".repeat(23) + earlier
  expect tracked(start + "- ".repeat(24)).1 == place
  expect tracked(start + "- ".repeat(25)).1 is none
}

test "only a move brings a lost link back" {
  expect tracked("- ".repeat(25) + "0 - 0") == ("X ".repeat(27) + "X", none)
  expect tracked("- ".repeat(25) + "0 0") == ("X ".repeat(26) + "0", 0)
  expect tracked("- ".repeat(24) + "7 7") == ("X ".repeat(25) + "7", 7)
}
