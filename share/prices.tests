test "a price reads back as it's shown, and with a comma" (price: Price) {
  shown = "{TypedEuros { euros: price }}"
  expect TypedEuros.read(each(shown, shown.replace(".", ",")))?.euros == price
}

test "a price has one mark, and two digits at most after it" {
  text = each("17,500", "0.000", "1,250,00", "1.250,00", "1,2,", "1,,2", ",", "1 250", "17 €")
  expect TypedEuros.read(text) is none
}

type Digits = Int where 0 <= it <= 999

test "no letter can be anywhere in a price" (euros: Digits, cents: Digits?, other: Char) {
  number = "{euros}" + (cents.map(it => ",{it}") else "")
  var letters = List.filled_by(128, i => Char(u8(i)))
  letters.push(other)
  for letter in letters.filter(unicode.is_letter) {
    for at in 0..=number.size {
      expect TypedEuros.read("{number[..at]}{letter}{number[at..]}") is none
    }
  }
}
