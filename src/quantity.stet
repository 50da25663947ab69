// Amounts of food, as the cook writes and reads them.

// Thousandths of a gram, of a millilitre or of one item, so that all arithmetic is exact.
pub type Amount = Int where it >= 0

type Thousandths = Decimal(3)

pub table Measure | phrase: Str {
  count           | "by count"
  weight          | "by weight"
  volume          | "by volume"
}

// `scale` is how many items, grams or millilitres the unit stands for.
pub table Unit | measure: Measure | scale: Int {
  portion      | :count           | 1
  portions     | :count           | 1
  g            | :weight          | 1
  kg           | :weight          | 1000
  ml           | :volume          | 1
  l            | :volume          | 1000
  tsp          | :volume          | 5
  tbsp         | :volume          | 15
}

pub data Quantity { amount: Amount, measure: Measure } where amount > 0

pub const one = Quantity { amount: 1000, measure: :count }

// Returns none unless the number is above zero, has at most three decimal places and fits.
pub fn parse(number: Str, unit: Unit) -> Quantity? {
  written = try Thousandths.read(number)
  amount = try written.units.checked_mul(unit.scale)
  if amount <= 0 { return none }
  Quantity { amount, measure: unit.measure }
}

// Never rounds, so it uses kilograms and litres only where three decimal places are enough.
pub fn show(amount: Amount, measure: Measure) -> Text {
  is_large = amount >= 1_000_000 and amount % 1000 == 0
  match measure {
    :count => digits(amount)
    :weight => if is_large { "{digits(amount / 1000)} kg" } else { "{digits(amount)} g" }
    :volume => if is_large { "{digits(amount / 1000)} l" } else { "{digits(amount)} ml" }
  }
}

fn digits(thousandths: Int) -> Text {
  Thousandths.units(thousandths).text().without_trailing_zeros()
}
