// Works out what dropping, switching or adding household services does to the discounts, free
// extras and commitments, and when it starts to save money.
//
// This is all that other projects can use. Each type is described where it's declared, in src/.
pub module

import time { YearMonth }
import ./src/account as accounts
import ./src/awards
import ./src/billing
import ./src/budget
import ./src/catalog
import ./src/changes as requests
import ./src/eligibility
import ./src/household
import ./src/money
import ./src/quoting
import ./src/settlement
import ./src/setup
import ./src/terms

pub type Money = money.Money
pub type Amount = money.Amount
pub type Percent = money.Percent
pub type Months = terms.Months
pub type Effort = budget.Effort

// What the provider offers.
pub type Catalog = catalog.Catalog
pub type Plan = catalog.Plan
pub type Intro = catalog.Intro
pub type Need = catalog.Need
pub type Needs = catalog.Needs
pub type Ids = catalog.Ids
pub type Count = catalog.Count
pub type Bundle = catalog.Bundle
pub type Discount = catalog.Discount
pub type Commitment = terms.Commitment
pub type Gift = terms.Gift

// What one family has. `Account(catalog, household)` checks that the two fit each other.
pub type Household = household.Household
pub type Service = household.Service
pub type Agreement = household.Agreement
pub type Account = accounts.Account

// What the family asks for.
pub type Changes = requests.Changes
pub type Choice = requests.Choice

// A quote, and its parts.
pub type Quote = quoting.Quote
pub type Stranded = eligibility.Stranded
pub type Settlement = settlement.Settlement
pub type Standing = settlement.Standing
pub type Setup = setup.Setup
pub type Period = quoting.Period
pub type Bill = billing.Bill
pub type Line = awards.Line
pub type Award = awards.Award
pub type Month = quoting.Month

// Why an account is refused.
pub type BadId = catalog.BadId
pub type Kind = catalog.Kind
pub type FreeCircle = catalog.FreeCircle
pub type RepeatedNeed = catalog.RepeatedNeed
pub type RepeatedAgreement = accounts.RepeatedAgreement
pub type Unsupported = accounts.Unsupported

// Why a quote is refused, apart from a BadId for an unknown service or plan.
pub type BadChange = requests.BadChange
pub type BadDate = quoting.BadDate
pub type TooLarge = money.TooLarge
pub type TooManyBundles = budget.TooManyBundles

// Works out what happens if the services with these ids aren't billed from the month `from` on. The
// table has a row for each of `months`, and the search may take `effort` times its usual work.
pub fn quote(
  account: Account,
  ids: [Text],
  from: YearMonth,
  months: Months = 24,
  effort: Effort = 1,
) -> Quote fails BadId | BadDate | TooLarge | TooManyBundles {
  claim same as quoting.quote

  quoting.quote(account, ids, from, months, effort)
}

// Like `quote`, for any mix of services to drop, switch and add. It needs at least one change.
pub fn quote_changes(
  account: Account,
  changes: Changes,
  from: YearMonth,
  months: Months = 24,
  effort: Effort = 1,
) -> Quote fails BadId | BadChange | BadDate | TooLarge | TooManyBundles {
  claim same as quoting.quote_changes

  quoting.quote_changes(account, changes, from, months, effort)
}
