// A bill's lines and the bundles that are given on them, with the rules that any grouping has to
// follow.
import ./catalog { Bundle, Need, are_distinct_ids }
import ./household { Service, are_distinct_services, qualify }
import ./money { Amount }

// A service, and its price in one month before any bundle.
pub data Line { service: Service, price: Amount }

// A bundle that's given, and the services that support it.
pub data Award { bundle: Bundle, services: List<Service>, discount: Amount }

// Each service counts toward some need that would go unmet without it.
pub spec fn is_minimal(group: [Service], needs: [Need]) -> Bool {
  every service in group {
    any need in needs {
      need.plans.has(service.plan) and group.count(each => need.plans.has(each.plan)) <= need.count
    }
  }
}

pub spec fn can_support(group: [Service], bundle: Bundle, lines: [Line]) -> Bool {
  qualify(group, bundle.needs)
    and is_minimal(group, bundle.needs)
    and are_distinct_services(group)
    and every service in group {
      any line in lines { line.service == service }
    }
}

// The cents that a bundle's terms take off the prices of these services.
pub spec fn discount_due(bundle: Bundle, group: [Service], lines: [Line]) -> Int {
  price = lines.filter(line => group.has(line.service)).sum(line => line.price.units)
  match bundle.discount {
    :amount(amount) => min(amount.units, price)
    :percent(percent) => price * percent.units / 100_00
  }
}

internal spec fn Award.is_earned(self, lines: [Line]) -> Bool {
  opaque

  can_support(@services, @bundle, lines)
    and @discount.units == discount_due(@bundle, @services, lines)
}

pub spec fn are_given_once(awards: [Award]) -> Bool {
  are_distinct_ids(awards.map(award => award.bundle.id))
}

pub spec fn respects_exclusions(awards: [Award]) -> Bool {
  every i, a in awards {
    every j, b in awards {
      if i != j and a.bundle.excludes.has(b.bundle.id) {
        every service in a.services { not b.services.has(service) }
      }
    }
  }
}

// Rivals can't share a service.
pub fn are_rivals(a: Bundle, b: Bundle) -> Bool { a.excludes.has(b.id) or b.excludes.has(a.id) }

pub fn discount_on(bundle: Bundle, group: [Service], lines: [Line]) -> Amount {
  claim if succeeds { result.units == discount_due(bundle, group, lines) }

  prices = lines.filter(line => group.has(line.service)).map(line => line.price)
  taken_off(bundle, money.total(prices))
}

// A discount is never more than the price of the services that support it.
pub fn taken_off(bundle: Bundle, price: Amount) -> Amount {
  match bundle.discount {
    :amount(amount) => min(amount, price)
    :percent(percent) => money.share(price, percent.units, 100_00)
  }
}
