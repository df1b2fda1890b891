# Notes

## Open questions
None.

## Rules that must always hold
1. I never get a discount, or an extra for free, without the services that qualify for it, nor on the
   strength of a plan that I've left.
2. None of my services supports two bundles that exclude each other.
3. I never repay more than a gift's value, and waiting never makes me repay more.
4. The changes that I make together give the same quote or refusal in any order.
5. I'm never billed for a service that I dropped, or for one that can't work after my changes. I
   lose no other service.
6. My remaining services get the largest discount that's permitted, and no bill is below zero. If
   that discount can't be found within the limit, I'm refused, and never given a guess.
7. From the month when I'm told that my changes save money, I'm ahead and I stay ahead, even after
   exit charges and setup fees.
8. My bill is its prices less its discounts, and the month-by-month table shows those same bills.
9. I get a bundle at most once on a bill, and never after its last month.
10. I'm charged once for each agreement that I break, on its own terms, and for no other. Waiting
    never raises those charges. A switch breaks an agreement unless its terms allow the new plan, and an
    addition neither starts an agreement nor keeps one running.
11. Every free extra leads back to a service that isn't itself a free extra.
12. The same input and effort always give the same quote or refusal. More effort never changes a quote
    that less effort gave.
13. I get every switch and addition that I asked for, on every new bill, or I'm refused.
14. I pay a plan's setup fee once for each service that I add on it or switch to it, in the first month.
    No discount reduces it, and it's no exit charge.
15. I never pay a commitment's percentage on a service that stays as it is, or whose switch is allowed.
16. A catalog without a commitment's `percent` gives the same quotes as before there was one, as fast.
17. An offer that I write as README.md advises gives the bills that its words promise.
18. I'm never shown my bills again for a month in which nothing on them changes.

## Other rules
- The provider gives the grouping with the largest discount in every month, whether or not the family
  changes anything. A family that's on a worse grouping today would save more than is shown.
- Changes start to save money in the first month from which the total saved, after exit charges and
  setup fees, is above zero and stays there for good. The long run has no end, so a family that saves
  9.00 a month until an offer ends in 2099, and then loses 1.00 a month, is told that it doesn't save
  money.
- The saving counts only money that's paid to the provider. An extra that ends is listed, and one that
  stops being free is billed.
- A stranded service's reason lists every plan of the need, even one that the family never had.
- A commitment's percentage counts every month that's left of its term, even past 9999-12.
- A gift is repaid by an equal share for each month that's left of its term, rounded down.
- Stacked bundles are credits on the whole bill, so together they may exceed their services' prices.
  Three bundles of 10.00 on one line of 10.00 also take 20.00 off the rest of the bill. A provider
  prevents that by `excludes`.
- Time goes by whole months. Nothing is charged for part of one, and there's no notice period.
- Exit charges are paid in the month of the changes, as are those of any services that end too.
- A percentage is rounded down to a cent. A bundle's discount stops at the price of its services,
  and all the discounts together stop at the whole bill.
- A bundle that's worth nothing isn't shown. Of two groupings that are worth the same, either may be.
- A free extra counts toward conditions like any other service. Two services that require each other
  last until one of them ends.
- A service that's named twice in an agreement counts once, so a gift for "tv" and a like one for
  "tv, tv" are refused as the same gift.
- A plan that's named twice in a need counts once, so needs for "a, b" and for "a, a, b" are refused as
  having the same plans.
- A service that's being added can't also be dropped or switched, since the household doesn't have it.
- If several changes are wrong, one of them is named.
- A quote is refused if any service or agreement starts after its month, and a household is refused
  if one of its services already lacks what it requires.
- The calendar ends in 9999-12. A saving that would start later counts as never starting.
- The limit on the search covers every change to either bill, even past the table, since those decide the
  long run. So showing fewer months doesn't avoid a refusal.
- Amounts that add up to more than 64 bits of cents are refused.
- The library's types may gain fields with defaults, so a pattern that lists every field may need a `..`.
