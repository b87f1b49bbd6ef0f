import ./timer { Timer }

fn sample() -> Contents<Text, Int> {
  timer = Timer { deadline: Moment.from_seconds(9), idle: 1s + 1us, touched: Moment.epoch() }
  Contents {
    latest: Moment.from_seconds(5),
    departed: Map.of_pairs([(3, Departure { key: "gone", at: Moment.from_seconds(4) })]),
    held: Map.of_pairs([(7, Entry { key: "held", value: -1, timer, parents: [3] })]),
  }
}

fn Contents.written<K: Bytes<Anywhere> + Owned, V: Bytes<Anywhere> + Owned>(self) -> List<u8> {
  forge(@latest, @departed, @held)
}

test "any contents read back as they were written" (contents: Contents<Text, Int?>) {
  expect read_contents<Text, Int?>(contents.written()) == contents
}

test "a snapshot that's cut short anywhere, or goes on too long, is damaged" {
  whole = sample().written()
  expect read_contents<Text, Int>(whole) == sample()
  for size in 0..whole.size {
    expect read_contents<Text, Int>(whole[..size]) fails :damaged
  }

  expect read_contents<Text, Int>(concat([whole, "\n"])) fails :damaged
}

test "what isn't a snapshot is damaged, and not of an unknown version" {
  expect read_contents<Text, Int>(`{"version": 2, "entries": []}`) fails :damaged
}

test "another version is reported as that, whatever follows it" {
  other = each(0, 2, 300)
  rest = each(sample().written()[signature.size + 1..], [])
  snapshot = concat([signature, bytes.encode(other), rest])
  expect read_contents<Text, Int>(snapshot) fails :unknown_version(other)
}

test "keys or values that can't be read as the types asked for are refused" {
  expect read_contents<Int, Int>(sample().written()) fails :damaged
  expect read_contents<Text, Text>(sample().written()) fails :damaged
  expect read_contents<Text, u8>(sample().written()) fails :damaged
}
