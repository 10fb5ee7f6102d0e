test parse_allowance {
  "4,1" => Allowance { x: 4, o: 1 }
  "0,9" => Allowance { x: 0, o: 9 }
  "2"   => Allowance { x: 2, o: 2 }
}

test "anything but one digit, or two around a comma, isn't read" {
  text = each(
    "",
    ",",
    "10",
    "04",
    "+4",
    "-1",
    "a",
    "٤",
    "4,",
    ",1",
    "4,10",
    "4,a",
    "4,,1",
    "4,1,2",
    "4 1",
    "4.1",
    "4, 1",
    " 4",
    "4\n",
  )
  expect parse_allowance(text) is none
}

test "an allowance is written with both numbers, and reads back" {
  allowance = Allowance { x: each(0..10), o: each(0..10) }
  expect "{allowance}" == "{allowance.x},{allowance.o}"
  expect parse_allowance("{allowance}") == allowance
}
