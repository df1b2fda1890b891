# Broken Service Bundles

This library tells a family what it would really save by dropping, switching or adding a household
service, such as television, internet or a phone line. It comes with a small command, `unbundle`.

A service's price doesn't answer that question. Without television, a family may lose a bundle's discount,
start to pay for an extra that was free, owe a fee on its contract, and have to repay part of a welcome
gift. Given the provider's catalog and the household's services, the library works all of that out. Its
answer, which is called a quote, shows the old and the new bill month by month, and says when the changes
start to save money.

## Try it

Run these two commands in this folder. You need the Stet toolchain.

    stet build src/unbundle/main.stet -o tmp/unbundle
    tmp/unbundle examples/catalog.json examples/household.json tv --from 2027-02 --months 10

This family drops television from February 2027, and keeps its internet and three phone lines. Its bill
goes up at first, and it isn't ahead until October. The report begins and ends like this:

    Dropping tv in 2027-02 saves money from 2027-10 on.

    Also ends  Because it needs
    sports     tv or stream
    replays    sports-pack
    ...
    Month    Old bill  New bill  Exit charges  Total saved
    2027-02    149.00    151.00        197.00      -199.00
    ...
    2027-10    189.00    151.00          0.00        25.00
    2027-11    189.00    151.00          0.00        63.00

The sports pack ends because it requires television, and the replays end because they require the sports
pack. The old bill rises because television's introductory price runs out.
[The whole report](examples/drop-tv.txt) also lists each exit charge, and both bills line by line.

## How far you can trust a quote

The compiler proves these of every quote:
- No discount or free extra is given without the services that qualify for it, and no service counts
  toward two bundles that exclude each other.
- Each exit charge follows its terms. A gift's repayment is never more than its value, and never grows if
  the family waits.
- The bills and the table add up, and from the month that's named, the family stays ahead.
- The same changes give the same quote in any order.

**That the bills have the largest possible discount is only tested,** and the saving is only as right as
the bills. Reading the files and printing the report are only tested too. If too many bundles compete for
the same services, the quote is [refused](#how-long-it-takes).
[The full list](#whats-proved-and-whats-tested) says just where the proofs stop.

## The command

    tmp/unbundle CATALOG HOUSEHOLD [SERVICE...] --from MONTH [OPTIONS]

The catalog and the household are [JSON files](#the-input). After them, name any services to drop.

| Option | Meaning |
|-|-|
| `--from MONTH` | The month in which the changes happen, which is the first without the dropped services |
| `--switch SERVICE=PLAN` | Moves a service to another plan |
| `--add SERVICE=PLAN` | Starts a new service with that id |
| `--months N` | How many months the table shows. It's 24 if it's left out |
| `--effort N` | Allows the search from 1 to 1000 times [its usual work](#how-long-it-takes). It's 1 if it's left out |

`--switch` and `--add` split at their first `=`, and can be repeated and mixed with drops. At least one
change is needed, and one that's named twice counts once. Here the family [takes a smaller
package](examples/switch-tv.txt) instead, which keeps its bundle:

    tmp/unbundle examples/catalog.json examples/household.json --switch tv=tv-lite --from 2027-02 --months 10

Its report includes these lines:

    These changes in 2027-02 save money from 2027-08 on.

    Service  Old plan  New plan  Setup fee
    tv       tv        tv-lite       20.00
    ...
    Month    Old bill  New bill  Exit charges  Setup fees  Total saved
    2027-02    149.00    141.00        125.00       20.00      -137.00
    ...
    2027-08    189.00    156.00          0.00        0.00        11.00

All the changes happen together in the `--from` month, and requirements, free extras and bundles are
judged after all of them. So `tv --add shows=stream` keeps the sports pack, which `tv` alone would end.
An added service gets its plan's whole introductory period. A switched one keeps its `since`, and gets
only what's left of the new plan's period, counted from then.

These changes are refused:
- an unknown service or plan
- a switch to the plan that the service already has
- a service that's both dropped and switched, or that's given two different plans
- an addition with an id that the household has, even a dropped one
- a switched or added service that would lack what its plan requires, once every service that can't go on
  has ended

The exit code is 2 if the input is refused, and 3 if the output can't be written. It's also 2, with no
report, if too many bundles compete.

## The library

The package is called `unbundle`. Another project adds this folder under a scope of its choice, as in
`stet add ../unbundle family/unbundle`:

```stet
import io
import json
import time { YearMonth }
import family/unbundle { Account, Catalog, Household, TooManyBundles, quote }

fn main() {
  offers = json.decode_strict<Catalog>(io.read("catalog.json"))
  home = json.decode_strict<Household>(io.read("household.json"))
  from = YearMonth { year: 2027, month: 2 }
  answer = quote(Account(offers, home), ["tv"], from, effort: 2) catch TooManyBundles(_) {
    Console.print("Too many bundles compete.")
    return
  }

  Console.print("Exit charges: {answer.settlement.total}")
  Console.print("Bills: {answer.months[0].old_bill} and {answer.months[0].new_bill}")
  if answer.saves_from is some(month) { Console.print("Saves from {month}") }
}
```

With the example's two files, that prints exit charges of 197.00, bills of 149.00 and 151.00, and a saving
from 2027-10.

`quote` only drops services. `quote_changes` takes lists to `drop`, `switch` and `add`:

```stet
import io
import json
import time { YearMonth }
import family/unbundle { Account, BadChange, Catalog, Changes, Choice, Household, quote_changes }

fn main() {
  offers = json.decode_strict<Catalog>(io.read("catalog.json"))
  home = json.decode_strict<Household>(io.read("household.json"))
  from = YearMonth { year: 2027, month: 2 }
  changes = Changes { switch: [Choice { service: "tv", plan: "tv-lite" }] }
  answer = quote_changes(Account(offers, home), changes, from) catch BadChange(reason) {
    Console.print("Refused: {reason}")
    return
  }

  for setup in answer.setups { Console.print("{setup.service.id} is on {setup.service.plan}") }
  Console.print("Exit charges: {answer.settlement.total}")
  Console.print("Setup fees: {answer.setup_fees}")
  Console.print("Bills: {answer.months[0].old_bill} and {answer.months[0].new_bill}")
  if answer.saves_from is some(month) { Console.print("Saves from {month}") }
}
```

It fails with a `BadId` for an unknown service or plan, and with a `BadChange` for no change at all or
the other refusals that are listed above. `quote` never fails with a `BadChange`.

A catalog and a household are plain data, which you can also build in code. Read them with
`decode_strict`, so that a misspelled field can't turn a condition off. `Account` checks that the two fit
each other, and both calls return all that the report shows. `months` is 24 and `effort` is 1 if
they're left out. [unbundle.stet](unbundle.stet) lists all that's public, including a type for each
failure.

## The input

Amounts have up to two decimal places. Fields marked `?` can be left out. Unknown fields and ids are
refused.

These words are used below:
- A *plan* is something that the provider sells, and a *service* is one subscription to a plan, such as one
  phone line. An *extra* is a service that requires others, or is free with them.
- A *need* asks for some services on certain plans. A *bundle* is a discount for services that meet its
  needs. The services that it's given on *support* it.
- A *grouping* is a choice of bundles for a bill, and of the services that support each.
- An *agreement* is a commitment or a welcome gift that the household has. Breaking one early costs an
  *exit charge*.

The provider's [catalog](examples/catalog.json) has these lists, in which each entry has an `id`:

| List | Field | Meaning |
|-|-|-|
| `plans` | `price` | The monthly price |
| | `intro?` | The `price` for a service's first `months` |
| | `setup?` | Paid in the first month by each service that's added on this plan or switched to it, even a free extra |
| | `requires?` | Needs that the other services have to meet, or this one ends |
| | `free_with?` | Needs that make this one free while the other services meet them |
| `bundles?` | `needs` | Needs that its supporting services meet, with no service to spare |
| | `discount` | An `amount`, or a `percent` of the supporting services' prices, each month |
| | `excludes?` | Bundles that it can't share a service with. Either may name the other |
| | `through?` | The last month in which it's given |
| `commitments?` | `months` | The term |
| | `fee?`, `per_month?` | Leaving early costs `fee`, plus `per_month` for each month left |
| | `percent?` | It also costs this percentage of the leaving services' prices, for each month left |
| | `cap?` | The most that those three come to together |
| | `allows?` | Plans that its services may switch to. Any other switch counts as leaving |
| `gifts?` | `value`, `months` | Leaving early repays `value` × months left ÷ `months` |
| | `allows?` | As for a commitment |

A need such as `{"plans": ["a", "b"], "count": 2}` asks for at least two services on those plans.
`count` is 1 if it's left out. A service counts toward every need that lists its plan, so "one premium
line and two more of any kind" is written as one premium line and three of any kind. Listing a need twice
wouldn't ask for two services, so a catalog is refused if one list of needs has two with the same plans,
in any order and whatever their counts. Write one need with a `count`.

One service may support several bundles, and together they can take off more than it costs. Three bundles
of 10.00 on one line of 10.00 also take 20.00 off the rest of the bill. Use `excludes` to prevent that.

A commitment's `percent` is from 0 to 100, with up to two decimal places, and is 0 if it's left out. A
gift can't have one. "Half of the monthly price for each month that's left" is:

```json
{"id": "fiber-contract", "months": 24, "percent": 50}
```

- Only the commitment's services that leave count: those that are dropped, that end too, or that are
  switched to a plan that it doesn't allow.
- Each month that's left counts at that month's price on the old bill, before any bundle. So a switched
  service counts on its old plan, and a free extra costs nothing. With one introductory month at 25.00
  left, and then six at 65.00, the percentage is of 415.00.
- The amount is rounded down to a cent once, for the whole commitment. The report shows it as part of the
  commitment's fee.

**`free_with` makes every service on its plan free, however many there are.** It can't give one free
service for each paid one, so write that [with bundles](#offers-that-repeat-or-have-tiers). A catalog is
refused if a plan's `free_with` leads back to that plan, directly or through other plans' `free_with`,
whatever the household has.

The [household](examples/household.json) has `services`, each with an `id`, a `plan` and the month
`since` which it's billed. Its `commitments?` and `gifts?` each name their `terms` in the catalog, a
month `since`, and the `services` that all have to be kept. Two commitments, or two gifts, with the same
`terms`, `since` and `services` in any order are refused as one that was entered twice. So two like
gifts in one month, for the same services, need two ids in the catalog.

### Offers that repeat or have tiers

A bundle is given at most once, and `excludes` only keeps two bundles from sharing a service. So these
offers take several bundles.

**If each repeat has services of its own,** write a like bundle for each time that the offer may be given,
and have them all exclude each other. That suits 10% off each channel, or 15% off each pair. This is
"each paid line earns a free one", for up to four lines of one price, which are all on one plan:

```json
{
  "plans": [{"id": "line", "price": 30}],
  "bundles": [
    {"id": "first-pair", "needs": [{"plans": ["line"], "count": 2}], "discount": {"percent": 50}},
    {"id": "second-pair", "needs": [{"plans": ["line"], "count": 2}], "discount": {"percent": 50},
     "excludes": ["first-pair"]}
  ]
}
```

**If the repeats share a service,** only one of those bundles would be given. Write tiers that exclude each
other instead, each with the whole amount for its count. This is "10.00 off each line, with fiber", for up
to three lines. A `percent` would be taken off the fiber too.

```json
{
  "plans": [{"id": "fiber", "price": 60}, {"id": "line", "price": 30}],
  "bundles": [
    {"id": "one", "needs": [{"plans": ["fiber"]}, {"plans": ["line"]}],
     "discount": {"amount": 10}},
    {"id": "two", "needs": [{"plans": ["fiber"]}, {"plans": ["line"], "count": 2}],
     "discount": {"amount": 20}, "excludes": ["one"]},
    {"id": "three", "needs": [{"plans": ["fiber"]}, {"plans": ["line"], "count": 3}],
     "discount": {"amount": 30}, "excludes": ["one", "two"]}
  ]
}
```

**Tiers that exclude each other are given together** if there are services enough for both, as when five
lines get a tier for two and a tier for three. A household only gets one tier if they all need a service
that it has just one of, such as its television, or an account that's listed as a service and costs
nothing. Tiers that are amounts can instead exclude nothing, and each take off just what it adds to the
one before. This is "5.00 off two lines, or 9.00 off three", once for a household:

```json
{
  "plans": [{"id": "line", "price": 30}],
  "bundles": [
    {"id": "two", "needs": [{"plans": ["line"], "count": 2}], "discount": {"amount": 5}},
    {"id": "third", "needs": [{"plans": ["line"], "count": 3}], "discount": {"amount": 4}}
  ]
}
```

## What's proved, and what's tested

These are proved of every quote that the library returns:
- **Services.** A dropped service is on none of the new bills. A switched or added one is on all of them,
  and only on its new plan. A switched one keeps its `since`, and an added one starts in the month of the
  changes. Every service on the new bills has the services that it requires. One that wasn't dropped ends
  only if it couldn't have gone on, and is then listed as stranded ("Also ends" in the report).
- **Prices.** A bill has one line for each of its services. An extra is free just when other services
  on that bill qualify it, and some chain of those leads back to a service that isn't a free extra.
  Otherwise a service costs its introductory price for its first months, and its plan's price after.
- **Discounts.** Each comes from a bundle in the catalog, and is supported by different services on
  that same bill that meet the bundle's needs, with none to spare. Its amount is what the bundle's
  terms take off those services' prices. A bundle is on a bill at most once, and never after its last
  month. No service supports two bundles that exclude each other. Bundles that do share a service can
  together take off more than it costs.
- **Totals.** A bill's total is its lines less its discounts, or zero if the discounts come to more.
- **Every month.** Those rules on prices, discounts and totals hold of the old bill and the new one, in
  every month from the changes to the end of the calendar.
- **Changes over time.** The bills are only listed again from a month in which a price on one of them
  changes, or a discount on one of them runs out. If that happens to just one, the other stays as it was.
- **Exit charges.** Every agreement that's still running is listed once. It's charged just when one of
  its services ends or is switched to a plan that it doesn't allow, on the terms that it names, and the
  total is the sum over all the household's broken agreements. No gift's repayment is more than its
  value, and no fee is above its cap. No two commitments that are listed, and no two gifts, have the
  same terms, start and services.
- **A commitment's percentage** is of just the prices that [are described above](#the-input), rounded down
  once. None of it is paid on a service that stays as it is, or whose switch is allowed.
- **Setup fees.** Each switched or added service is listed once with its new plan's whole fee, no other
  service is, and the total is their sum.
- **The table** has a row for each month that was asked for, with the totals of that month's bills, the
  exit charges and setup fees in the first row alone, and the running sum of what's saved.
- **The month that's named** is the first from which that sum stays above zero for good, even past the
  table. If no month is named, then either the new bill ends up the higher one, or the sum isn't above
  zero in 9999-12.

These are proved of two quotes for one account:
- The same changes give the same quote in any order. If one order is refused at the search's limit, so
  is every other, and if `quote_changes` refuses a change, every order gets that same refusal.
- Making the same changes later never raises a gift's repayment, or the exit charges' total.

These are proved of refusals:
- The wrong changes that are listed under [the command](#the-command) are refused, as is `quote_changes`
  with no change.
- A quote is refused if a service or an agreement starts after the month of the changes, or if the table
  would run past 9999-12.
- Otherwise a quote is only refused if its amounts are too large, or its search reaches the limit.
- No account is accepted whose catalog has two needs with the same plans in one `needs`, `requires` or
  `free_with`.

This is where the proofs stop:
- **That the grouping is the best one is only tested,** against a model that tries every subset, on up
  to seven services and six bundles, and on large accounts with known answers. A bill that left out a
  discount would meet the claims, and the saving is only as right as the bills.
- **The limit is only tested:** that a search that's cut short is refused, that more effort gives the
  same quote, and how soon a refusal comes. Ordinary offers should stay within the limit, and some are
  tested to. But [others reach it](#how-long-it-takes).
- **The input and the output are only tested.** That covers reading the files and the command line, which
  other catalogs and households are accepted, which service or plan a refusal names, and the printed
  report. The three [sample offers](#offers-that-repeat-or-have-tiers) are read from this page, and
  tested on every small household.
- It's also only tested when amounts count as too large, which need is given as the reason why a service
  is stranded, and in what order the services are on a new bill.
- It isn't proved that a quote finishes, or that it never panics. An index, a sum or a range that the
  compiler can't show to be safe is checked at run time.

## How long it takes

The search for the best grouping is exact. Its work grows exponentially with the bundles that compete
for the same services, and it runs again for a bill whenever a price on it changes or a discount on it
runs out. So **a whole quote is limited to 4 billion steps of search, times its effort,** and is refused
at that limit. Steps are counted and not timed, so a quote ends the same way on every machine. On the one
that was measured, a refusal takes 1 to 5 seconds for most catalogs. The slowest of about 200 drawn ones
took 6 seconds.

One pack such as "any 15 of 30 channels" takes about 0.01 s, and so do a few tiers of it, such as 10%,
15% and 20% off any 5, 10 or 15 of 30 differently priced channels. Those are as quick if they all need
the household's one television, or if a small bundle excludes them all. Tiers whose percentages are all
but the same can take a second on 20 channels, since rounding then decides.

A repeat on each of 30 channels, or on each pair of them, takes about 0.01 s at any prices. A repeat on
larger groups is usually as quick, but rounding can make it slow: 15% off each three of 30 channels was
refused for 3 of 60 drawn price lists. Tiers on 30 channels that each take one of two televisions can be
refused too, as can a mix of repeats and other large packs that exclude each other.

[slow/timing.py](slow/timing.py) draws services on 8 plans, each plan with a 12-month introductory
price. Each bundle has two or three needs of three plans each, about half are percentages, and each
pair exclude each other with a chance of 0.3. These are from ten draws of each size, with an effort
of 1:

| Services | Bundles | Fastest | Median | Slowest | Refused | Most memory |
|-:|-:|-:|-:|-:|-:|-:|
| 8 | 10 | 0.01 s | 0.01 s | 0.02 s | 0 | 14 MB |
| 12 | 10 | 0.01 s | 0.01 s | 0.05 s | 0 | 14 MB |
| 8 | 20 | 0.01 s | 0.3 s | 2.8 s | 2 | 33 MB |
| 12 | 15 | 0.02 s | 0.2 s | 1.2 s | 0 | 14 MB |
| 12 | 20 | 0.1 s | 2.0 s | 2.8 s | 7 | 85 MB |

An effort of 30 answers all ten of the largest, the slowest in 70 s and 1.3 GB. Memory has no limit of
its own, and grows with the effort. With a hundred or more services and as many bundles, it can pass
500 MB at an effort of 1. Reading the files, finding the services that also end, pricing the services,
working out the exit charges and setting aside the bundles that the services don't qualify for aren't
part of the search, and aren't limited.

## Working on the code

A quote starts in [src/quoting.stet](src/quoting.stet), and the search for the best grouping starts in
[src/grouping.stet](src/grouping.stet). Only the command, in src/unbundle/, uses files.
[NOTES.md](NOTES.md) has the rules that must always hold, and the finer points that this page leaves out.

The claims above are on `quote` and `quote_changes` in src/quoting.stet, in src/two_quotes.stet, and on
`Account` in src/account.stet. The package's two calls are proved to give the same answers as those.
`stet prove --list-claims` prints the claims.

Tests are beside the code that they test, and what they share, including the slow model, is in
src/testing/. The scripts in test/ try the built command. These two commands check everything, in a few
minutes:

    stet prove --thorough
    stet test --thorough --scripts
