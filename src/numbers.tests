test "a phone number has one spelling" {
  expect is_phone_number(each("+14155550123", "+6834002", "+123456789012345"))
}

test "any other spelling is refused" {
  expect not is_phone_number(
    each(
      "",
      "+",
      "+1",
      "14155550123",
      "+014155550123",
      "+1 415 555 0123",
      "+14155550123\n",
      "++14155550123",
      "+1234567890123456",
      "+١٤١٥",
    )
  )
}
