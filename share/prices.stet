import unicode

pub type Euros = Decimal(2)
pub type Price = Euros where 0 <= it <= 10_000, "Enter a price from €0 to €10,000."

// A price in a form. Tie a field to this and not to a Price, whose field would take a comma to
// separate thousands.
pub type TypedPrice = TypedEuros
  where Price.of(it.euros) is not none, "Enter a price from €0 to €10,000."

pub data TypedEuros { euros: Euros }

pub fn typed(price: Price?) -> TypedPrice? { TypedEuros { euros: try price } }

pub TypedEuros is Shown {
  fn text(self) -> Text { "{@euros}" }
}

pub TypedEuros is FromText {
  is_number = true  // A call writes it as text, but may also send a number.
  misfit = "must be a price such as 17,50 or 1250, with two digits at most after one comma or point"

  // A comma or a point marks the cents. Any keyboard's digits will do, as in other fields.
  fn read(text: Str) -> TypedEuros? {
    var plain = ""
    for letter in text.replace(",", ".").chars {
      if unicode.digit_value(letter) is some(digit) {
        plain.add("{digit}")
      } else if unicode.is_letter(letter) {
        return none  // `Euros.read` would take an "e" for an exponent.
      } else {
        plain.push_char(letter)
      }
    }

    if plain.cut('.').1 is some(cents) and cents.size > 2 { return none }
    TypedEuros { euros: try Euros.read(plain) }
  }
}
