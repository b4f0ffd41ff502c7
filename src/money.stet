// Hong Kong dollars, exact to the cent, and how they're printed.

pub type Hkd = Decimal(2)
pub type Cost = Hkd where it >= 0

pub fn money(amount: Hkd) -> Text { amount.text().with_commas() }
