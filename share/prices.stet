pub type Euros = Decimal(2)
pub type Price = Euros where 0 <= it <= 10_000, "Enter a price from €0 to €10,000."
