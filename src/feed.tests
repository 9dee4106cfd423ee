fn parse_number(line: [u8]) -> Int { line.to_int() else fail Damage.bad_number }

// Delivers the text in pieces, and returns the numbers on its lines, with -1 for a damaged one.
fn Feed.read(edit self, text: Str, piece_size: Int, last: Delivery) -> List<Int> {
  var numbers = List<Int>()
  for delivery in text.bytes.chunks(piece_size).map(piece => Delivery.bytes(piece)) + [last] {
    @receive(delivery)
    while @next(parse_number) is some(line) {
      numbers.push(if line is :parsed(number) { number } else { -1 })
    }
  }

  numbers
}

test "lines are the same however the bytes are divided" {
  var feed = Feed("test")
  expect feed.read("12\r\n\n # note\n 345 \n# end", each(1..30), :end) == [12, 345]
}

test "a run of damaged lines gets one warning" {
  var feed = Feed("test")
  expect feed.read("x\ny\n1\nz\n", 100, :end) == [-1, -1, 1, -1]
  expect feed.take_warnings().map(warning => warning.line_number) == [1, 4]
  expect feed.damaged_lines == 3
}

test "a line that's too long is skipped" {
  var feed = Feed("test")
  expect feed.read("1\n{"7".repeat(20_000)}\n2\n", each(1000, 30_000), :end) == [1, -1, 2]
  expect feed.take_warnings() == [DamagedLine { source: "test", line_number: 2, damage: :too_long }]
}

test "an unfinished last line is never used, and is only damage if the input ended" {
  var ended = Feed("test"), stopped = Feed("test")
  expect ended.read("1\n23", 100, :end) == [1, -1]
  expect stopped.read("1\n23", 100, :stopped) == [1]
}

test "the backlog leaves out every line that was used or skipped" {
  var feed = Feed("test")
  _ = feed.read("1\r\n# note\n{"7".repeat(20_000)}\n2\n", each(1000, 30_000), :bytes([]))
  feed.receive(:bytes("3\n45\n6".bytes))
  expect feed.next(parse_number) == :parsed(3) and feed.backlog_bytes() == 4
}
