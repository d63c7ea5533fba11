test "a price reads back as it's shown, and with a comma" (price: Price) {
  shown = "{TypedEuros { euros: price }}"
  expect TypedEuros.read(each(shown, shown.replace(".", ",")))?.euros == price
}

test "a price has one mark, and two digits at most after it" {
  text = each("17,500", "0.000", "1,250,00", "1.250,00", "1,2,", "1,,2", ",", "1 250", "17 €")
  expect TypedEuros.read(text) is none
}
