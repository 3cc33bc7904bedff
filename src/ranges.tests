expect print([]) == ""
expect print([7]) == "7"
expect print([1, 2, 3, 5, 9, 10]) == "1-3, 5, 9-10"
expect print([Int.max_value() - 1, Int.max_value()]) == "9223372036854775806-9223372036854775807"

expect parse(" 4-6,9 12, ")
  == [Range { first: 4, last: 6 }, Range { first: 9, last: 9 }, Range { first: 12, last: 12 }]

test "a mistake in a range is refused" {
  expect parse(
    each(
      "",
      " , ",
      "0",
      "5-3",
      "3-",
      "-3",
      "1 - 3",
      "1-2-3",
      "+4",
      "x",
      "1.5",
      "99999999999999999999",
    )
  ) is none
}

test "every choice from ten numbers can be typed back as it's printed" {
  for choice in 1..1024 {
    var numbers = List<Number>(), typed = List<Number>()
    for bit in 0..10 {
      if ((choice >> bit) & 1) == 1 { numbers.push(bit + 5) }
    }

    for range in parse(print(numbers)) else [] {
      for number in range.first..=range.last { typed.push(number) }
    }

    expect typed == numbers
  }
}
