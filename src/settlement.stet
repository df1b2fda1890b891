// What becomes of the household's commitments and welcome gifts when services end.
import time { YearMonth }
import ./account { Account }
import ./household { Agreement, Service }
import ./money { Amount }
import ./terms

// Agreements whose terms are already over are left out.
pub data Settlement { commitments: List<Standing>, gifts: List<Standing>, total: Amount }

// `owed` is none if the agreement goes on, because all of its services do.
pub data Standing { agreement: Agreement, months_left: Int, owed: Amount? }

// Settles the agreements if only the `kept` services are billed from `month` on.
pub fn settle(account: Account, kept: [Service], month: YearMonth) -> Settlement {
  claim if succeeds { stays_within_gifts(result, account) }

  commitments = account.household.commitments
    .map(agreement => commitment_standing(account, agreement, kept, month))
    .filter(standing => standing.months_left > 0)
  gifts = account.household.gifts
    .map(agreement => gift_standing(account, agreement, kept, month))
    .filter(standing => standing.months_left > 0)
  total = money.total((commitments + gifts).filter_map(standing => standing.owed))
  Settlement { commitments, gifts, total }
}

pub spec fn stays_within_gifts(settlement: Settlement, account: Account) -> Bool {
  every standing in settlement.gifts {
    if standing.owed is some(owed) {
      any gift in account.catalog.gifts {
        gift.id == standing.agreement.terms and owed <= gift.value
      }
    }
  }
}

fn commitment_standing(
  account: Account,
  agreement: Agreement,
  kept: [Service],
  month: YearMonth,
) -> Standing {
  commitment = account.commitment(agreement)
  Standing {
    agreement,
    months_left: terms.months_left(commitment.months, agreement.since, month),
    owed: if is_kept(agreement, kept) { none } else { commitment.exit_fee(agreement.since, month) },
  }
}

fn gift_standing(
  account: Account,
  agreement: Agreement,
  kept: [Service],
  month: YearMonth,
) -> Standing {
  gift = account.gift(agreement)
  Standing {
    agreement,
    months_left: terms.months_left(gift.months, agreement.since, month),
    owed: if is_kept(agreement, kept) { none } else { gift.repayment(agreement.since, month) },
  }
}

fn is_kept(agreement: Agreement, kept: [Service]) -> Bool {
  agreement.services.all(id => kept.any(service => service.id == id))
}
