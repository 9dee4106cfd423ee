test "a reading reads back" (reading: Reading) {
  expect parse_bench_line("{reading.start} {reading.end} {reading.current}") == :reading(reading)
}

test "a reading is sound just if it lasts up to 60 seconds" (start: Time, any_end: Time, near: i8) {
  end = each(any_end, start + near, start + 60_000_000 + near)
  is_sound = (parse_bench_line("{start} {end} 1") is :reading(_)) catch _ { false }
  expect is_sound == (1 <= end - start <= 60_000_000 and end <= 1 << 53)
}

test "a bench's pulse parses with any spacing" {
  expect parse_bench_line(" pulse\t7  1000 ") == :pulse(Pulse { number: 7, at: 1000 })
}

test "a damaged reading says what's wrong" {
  expect parse_bench_line(each("1 2", "1 2 3 4", "pulse 1")) fails :not_a_reading
  expect parse_bench_line(each("-1 2 3", "1.5 2 3", "1 9007199254740993 3")) fails :bad_time
  expect parse_bench_line(each("1 2 2147483648", "1 2 3mA")) fails :bad_current
  expect parse_bench_line(each("2 2 3", "3 2 3")) fails :empty_reading
  expect parse_bench_line("pulse 9223372036854775808 5") fails :bad_number
}

test "the largest reading has an exact charge" {
  expect Reading { start: 0, end: 60_000_000, current: -2147483648 }.charge()
    == -128_849_018_880_000_000
}

test "a device's pulse, begin and end each parse" {
  expect parse_marker("3 50 pulse 7") == Marker { boot: 3, at: 50, mark: :pulse(7) }
  activity = each(Activity.all)
  expect parse_marker("3 50 begin {activity.name}").mark == :edge(:begin(activity, kinds.unnamed))
  expect parse_marker("3 50 end {activity.name}").mark == :edge(:end(activity))
}

test "a damaged marker says what's wrong" {
  expect parse_marker(each("1 2 begin", "1 2 start turn", "1 2 end turn now")) fails :not_a_marker
  expect parse_marker("1 2 begin backlight") fails :bad_activity
  expect parse_marker("1 -2 begin turn") fails :bad_time
  expect parse_marker(each("x 2 begin turn", "1 2 pulse -1")) fails :bad_number
}

test "a begin may give a kind" {
  expect parse_marker("1 5000 begin refresh\tfull ").mark is :edge(:begin(:refresh, kind))
    and kind.name() == "full"
}

test "a bad kind, a further word, or a kind on an end or a pulse is damage" {
  expect parse_marker("1 2 begin turn {each("a=b", "é", "#", "x".repeat(25))}") fails :bad_kind
  expect parse_marker("1 2 {each("begin turn a b", "end turn a", "pulse 3 a")}") fails :not_a_marker
}
