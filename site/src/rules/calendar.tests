// A slow model, which tries each six-digit number in turn.
fn allowed_numbers() -> List<Text> {
  var found = List<Text>()
  for number in 123456..=654321 by 9 {
    digits = "{number}"
    if not "123456".bytes.all(digit => digits.bytes.has(digit)) { continue }
    if digits[0] == '3' or digits[0] == '5' or digits[1] == '5' or digits[5] == '4' { continue }
    found.push(digits)
  }

  found
}

fn written(morning: Morning) -> Text { order(morning).map(place => "{place}").join("") }

test "each morning has its own order, 127 on from the last" {
  numbers = allowed_numbers()
  expect numbers.size == 330
  var position = 0, seen = Set<Text>()
  for morning in 1..=330 {
    expect written(morning) == numbers[position]
    seen.add(written(morning))
    position = (position + 127) % 330
  }

  expect seen.size == 330
}

test written {
  1   => "123456"
  2   => "245163"
  3   => "612453"
  4   => "145362"
  10  => "265341"
  330 => "426531"
}

test weather {
  1   => :fair
  2   => :baked_ground
  3   => :drought
  4   => :ill_will
  5   => :crows
  6   => :fair
  330 => :crows
}

test after {
  1   => 2
  329 => 330
  330 => 1
}

test "a morning's number reads as itself, and nothing else is a morning" {
  for morning in 1..=330 { expect typed("{morning}") == morning }
  expect typed(" 012 ") == 12
  for text in [
    "", " ", "0", "331", "2.5", "-1", "1e2", "1 2", "12x", "0x10", "18446744073709551617",
  ] {
    expect typed(text) is none
  }
}
