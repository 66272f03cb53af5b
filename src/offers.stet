// The choice of a cheaper plan.

import ./balance { Centavos, Id }

pub data Plan { id: Id, monthly_price: Centavos, monthly_megabytes: Size }

// Returns the cheapest plan that would save the customer money and still cover what they use.
pub fn cheaper_plan(plans: [Plan], current_price: Centavos, megabytes_used: Size) -> Plan? {
  claim (result is not none) == any plan in plans {
    plan.monthly_price < current_price and plan.monthly_megabytes >= megabytes_used
  }

  claim if result is some(chosen) {
    plans.has(chosen)
      and chosen.monthly_price < current_price
      and chosen.monthly_megabytes >= megabytes_used
  }

  plans
    .filter(plan => plan.monthly_price < current_price and plan.monthly_megabytes >= megabytes_used)
    .min_by(plan => (plan.monthly_price, -plan.monthly_megabytes))
}
