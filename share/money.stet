// Prices and commissions, exact to the smallest coin. The page uses these too, to show a broker
// what they'd earn before they pass an offer on.

pub const currency = "AED"

pub type Money = Decimal(2)

pub type Price = Money
  where 0.01 <= it <= 999_999_999.99, "Enter an amount from 0.01 to 999,999,999.99."

// As in "AED 1,200.05", for the server's messages. The page writes amounts in its reader's own way.
pub fn written(price: Price) -> Text {
  "{currency} {(price.units / 100).with_commas()}.{(price.units % 100).zero_pad(2)}"
}

pub type Hundredths = Decimal(2)
pub type Percent = Hundredths where 0.01 <= it <= 100, "Enter a percentage from 0.01 to 100."

pub type Commission = fixed(Price) | percent(Percent)

// What a broker earns on an offer that costs them `cost`.
pub fn Commission.fee(self, cost: Price) -> Money {
  // Every broker earns something, which is also why going round in a circle never pays.
  claim result >= 0.01
  claim if self is :fixed(amount) { result == amount }

  // A percentage is within half a coin of the exact share, unless that would leave nothing.
  claim if self is :percent(rate) {
    excess = result.units * 10_000 - cost.units * rate.units
    excess > -5_000 and (excess <= 5_000 or result == 0.01)
  }

  match self {
    :fixed(amount) => amount
    :percent(rate) => Money.units(max(1, (cost.units * rate.units + 5_000) / 10_000))
  }
}

// What the broker's contacts are asked to pay, or none if that's more than a price can be.
pub fn Commission.added_to(self, cost: Price) -> Price? { Price.of(cost + @fee(cost)) }
