// Costs and budgets, which are whole numbers in whatever money the file uses.

pub type Money = Size

pub fn is_affordable(cost: Money, budget: Money?) -> Bool {
  if budget is some(most) { cost <= most } else { true }
}
