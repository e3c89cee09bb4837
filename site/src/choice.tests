test "a choice's code reads back" (choice: Choice) {
  expect Choice.from_code(choice.code()) == some(choice)
}

test "a code that names no puzzle isn't read" {
  expect Choice.from_code(each("", "0", "25", "r", "r-1", "r1000000", "2027-02-30", "moon")) is none
}

expect Choice.level(23).next_level() == some(Choice.level(24))
expect Choice.level(24).next_level() is none
expect Choice.random(3).next_level() is none

test "each day has its own puzzle" {
  monday = Choice.from_code("2027-03-01")?.puzzle()
  expect monday is not none and monday == Choice.from_code("2027-03-01")?.puzzle()
  expect monday != Choice.from_code("2027-03-02")?.puzzle()
}
