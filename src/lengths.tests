test "a list has numbers and runs, in any order" {
  list = LengthList.read("16-32,8,024,0-0,128") else panic("it's a list")
  expect "{list}" == "16-32,8-8,24-24,0-0,128-128"
}

test "anything else is refused" {
  texts = "|,|8,|,8|8,,9|9-8|129|8-129|-8|8-|8-9-10|8--9|+8|8-+9| 8|8, 9|/8|0x8|1_0|8.0|٨|99999999999999999999"
  for text in texts.split('|') { expect LengthList.read(text) is none }
}

test "the nearest allowed lengths are found on each side" {
  lengths = Lengths { v4: LengthList.read("16-24,8") else panic("it's a list") }
  expect lengths.narrowest_from(:v4, 0) == 8 and lengths.narrowest_from(:v4, 16) == 16
  expect lengths.narrowest_from(:v4, 17) == 24 and lengths.narrowest_from(:v4, 25) is none
  expect lengths.widest_below(:v4, 24) == 16 and lengths.widest_below(:v4, 8) is none
  expect lengths.narrowest_from(:v6, 128) == 128 and lengths.widest_below(:v6, 1) == 0
}
