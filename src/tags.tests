test "readable digits have to agree where they stand" {
  expect agree("0176123456", "0176123456")
  expect agree("0176123456", "??????3456")
  expect agree("0176123456", unknown)
  expect agree("01761?????", "?????23456")
  expect not agree("0176123456", "?????3456?")  // The right digits, one place out.
}

test "one wrong digit is enough, wherever it is" {
  at = each(0..size)
  torn = Tag.of("?".repeat(at) + "7" + "?".repeat(size - at - 1)) else panic("not a tag")
  expect not agree("0000000000", torn) and not agree(torn, "0000000000")
  expect agree("7777777777", torn)
}

test "an unreadable digit isn't shared" {
  expect shared_digits("0176??3456", "01??????56", 0, size) == 4
  expect shared_digits("0176??3456", "01??????56", serial_start, size) == 2
}

test "a tag is ten digits or question marks" {
  expect Tag.of(each("", "017612345", "01761234567", "EK76123456", "0176 23456", "٠١٧٦١")) is none
}
