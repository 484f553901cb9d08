// What a voucher costs, and who pays for it.
pub type Euros = Decimal(2)

// The employee pays what the employer doesn't.
pub data Price { value: Euros, employer: Euros } where is_allowed(value, employer)

// The share is bounded before it's multiplied, so that a huge one can't overflow.
pub fn is_allowed(value: Euros, employer: Euros) -> Bool {
  0.01 <= value <= 100 and 0 <= employer <= value and value * 50 <= employer * 100 <= value * 60
}

// Written as 10.00, with exactly two decimals.
pub data Amount { euros: Euros }

pub Amount is Shown {
  fn text(self) -> Text { @euros.text() }
}

pub Amount is FromText {
  misfit = "must be euros with a dot and two decimals, such as 10.00"

  fn read(text: Str) -> Amount? {
    (whole, some(cents)) = text.cut('.') else return none
    if cents.size != 2 or whole.parse_digits(10) is none or cents.parse_digits(10) is none {
      return none
    }

    Amount { euros: try Euros.read(text) }
  }
}
