// Amounts of money. Each sale keeps all of its amounts in one currency.

pub type Money = Decimal(2)
pub type Price = Money where 0 <= it <= 1_000_000, "Enter an amount from 0 to 1,000,000."

pub table Currency | code: Str | label: Str {
  usd              | "USD"     | "US dollars"
  eur              | "EUR"     | "Euros"
  gbp              | "GBP"     | "British pounds"
  cad              | "CAD"     | "Canadian dollars"
  aud              | "AUD"     | "Australian dollars"
  nzd              | "NZD"     | "New Zealand dollars"
  chf              | "CHF"     | "Swiss francs"
  inr              | "INR"     | "Indian rupees"
}
