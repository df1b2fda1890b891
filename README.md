# Broken Service Bundles

A library, with a small command, that works out what dropping a household service really saves. It
follows the chain of lost eligibility, regroups the surviving services into the best permitted
bundles, computes exit charges, and shows the bill month by month and when canceling pays off.

## The command

    stet release -o out/unbundle
    out/unbundle examples/catalog.json examples/household.json tv --from 2027-02 --months 10

Name one or more services to drop. `--from` is the first month without them. In the example, a family
keeps its internet and three phone lines, and its bill goes up at first:

    Dropping tv in 2027-02 saves money from 2027-10 on.
    ...
    Month    Old bill  New bill  Exit charges  Total saved
    2027-02    149.00    151.00        197.00      -199.00
    ...
    2027-10    189.00    151.00          0.00        25.00

[The whole report](examples/drop-tv.txt) also lists what else ends, each exit charge, and both bills
line by line. The exit code is 2 if the input is refused, and 3 if the output can't be written.

## The library

In a module in src/:

```stet
import time { YearMonth }
import ./account { Account }
import ./cancellation { quote }
import ./catalog { Catalog }
import ./household { Household }

pub fn when_tv_pays_off(offers: Catalog, home: Household) -> YearMonth? {
  quote(Account(offers, home), ["tv"], YearMonth { year: 2027, month: 2 }).saves_from
}
```

`Account` checks that the two fit each other, and `quote` returns all that the report shows, as plain
data. Start reading at [src/cancellation.stet](src/cancellation.stet). Only src/main.stet uses files.

## The input

Amounts have up to two decimal places. Fields marked `?` can be left out. Unknown fields and ids are
refused.

The provider's [catalog](examples/catalog.json) has these lists, in which each entry has an `id`:

| List | Field | Meaning |
|-|-|-|
| `plans` | `price` | The monthly price |
| | `intro?` | The `price` for a service's first `months` |
| | `requires?` | Needs that the other services have to meet, or this one ends |
| | `free_with?` | Needs that make this one free while the other services meet them |
| `bundles?` | `needs` | Needs that its supporting services meet, with no service to spare |
| | `discount` | An `amount`, or a `percent` of the supporting services' prices, each month |
| | `excludes?` | Bundles that it can't share a service with. Either may name the other |
| | `through?` | The last month in which it's given |
| `commitments?` | `months` | The term |
| | `fee?`, `per_month?`, `cap?` | Leaving early costs `fee`, plus `per_month` for each month left, up to `cap` |
| `gifts?` | `value`, `months` | Leaving early repays `value` × months left ÷ `months` |

A need such as `{"plans": ["a", "b"], "count": 2}` asks for at least two services on those plans.
`count` is 1 if it's left out. A service counts toward every need that lists its plan, so "one premium
line and two more of any kind" is written as one premium line and three of any kind. A bundle is given
at most once, so write each tier or repeat of an offer as a bundle of its own that excludes the others.

The [household](examples/household.json) has `services`, each with an `id`, a `plan` and the month
`since` which it's billed. Its `commitments?` and `gifts?` each name their `terms` in the catalog, a
month `since`, and the `services` that all have to be kept.

## What's proved, and what's tested

Proved, for every quote that the library returns:
- Every discount comes from a bundle in the catalog, and is supported by different services on that
  same bill that meet the bundle's needs.
- No service supports two bundles that exclude each other.
- A dropped service is on none of the new bills.
- No gift's repayment is more than its value.
- The dropped services give the same quote in any order.

Proved of single steps, while the way that a quote puts them together is only tested:
- A gift's repayment is never larger in a later month.
- An exit fee is never above its cap, and is zero once the term is over.
- Every service that survives has the services that it requires.
- A service costs one of its plan's prices, unless other services qualify it to be free.
- Given the exit charges and each month's saving, the month that's found is the first from which the
  total saved stays above zero, and "never" is the answer only if there's no such month.

Only tested, mostly against a model that tries every subset: that the grouping is the best one, that no
service ends needlessly, the amounts on the bills and of the exit fees, reading the files, and the
report. That no bill is below zero is a rule of its type, and is checked at run time where needed.

## How long it takes

The search for the best grouping is exact, and has no limit on its time or memory. Both grow
exponentially with the bundles that compete for the same services, and it runs again for each month in
which a price changes. **A dozen services and 20 competing bundles can take minutes.**

[slow/timing.py](slow/timing.py) draws services on 8 plans, each plan with a 12-month introductory
price. Each bundle has two or three needs of three plans each, about half are percentages, and each
pair exclude each other with a chance of 0.3. These are from ten draws of each size, on one machine,
and other catalogs of the same size can be slower:

| Services | Bundles | Fastest | Median | Slowest | Most memory |
|-:|-:|-:|-:|-:|-:|
| 8 | 10 | under 0.01 s | 0.01 s | 0.05 s | 14 MB |
| 12 | 10 | 0.01 s | 0.03 s | 0.12 s | 14 MB |
| 8 | 20 | 0.02 s | 0.4 s | 6 s | 37 MB |
| 12 | 15 | 0.07 s | 0.8 s | 7 s | 32 MB |
| 12 | 20 | 0.3 s | 32 s | three were stopped after 2 minutes | about 1 GB by then |

So a caller that can't wait, or that doesn't choose the catalog, has to set its own limit.
