fn after_pairing(number: Int) -> Numbering {
  var numbering = Numbering()
  expect numbering.admit(1, number)
  numbering.note_pair(number, oldest_waiting: number)
  numbering
}

test "a boot is refused if both of its first numbers are no higher than the last pair's" {
  (first, second) = (each(4, 5, 6), each(4, 5, 6))
  var numbering = after_pairing(5)
  expect numbering.admit(2, first) == (first == 6)
  _ = numbering.admit(2, second)
  is_sound = first == 6 or second == 6
  expect numbering.admit(2, 7) == is_sound and numbering.take_recounts().is_empty() == is_sound
}

test "a garbled boot number neither lifts a refusal nor repeats its warning" {
  var numbering = after_pairing(5)
  for (boot, number) in [(2, 1), (2, 2), (7, 3), (2, 4), (2, 5), (2, 6)] {
    expect not numbering.admit(boot, number)
  }

  expect numbering.take_recounts() == [2] and numbering.take_recounts().is_empty()
}
