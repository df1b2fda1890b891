# Notes

## Open questions
None.

## Rules that must always hold
1. I never get a discount, or an extra for free, without the services that qualify for it, nor on the
   strength of a plan that I've left. Every free extra leads back to a service that isn't itself one.
2. None of my services supports two bundles that exclude each other. I get a bundle at most once on a
   bill, and never after its last month.
3. My remaining services get the largest discount that's permitted. If it can't be found within the
   limit, I'm refused, and never given a guess.
4. I get every change that I asked for, on every new bill, or I'm refused. I'm never billed for a service
   that I dropped, or for one that can't work after my changes, and I lose no other service.
5. I'm charged once for each agreement that I break, on its own terms, and for no other. A switch breaks
   an agreement unless its terms allow the new plan, and an addition neither starts an agreement nor
   keeps one running. I never pay a commitment's percentage on a service that stays as it is, or whose
   switch is allowed, and I never repay more than a gift's value.
6. Waiting never raises what I repay of a gift, or any other exit charge.
7. I pay a plan's setup fee once for each service that I add on it or switch to it, in the first month.
   No discount reduces it, and it's no exit charge.
8. My bill is its prices less its discounts, and is never below zero. The month-by-month table shows
   those same bills, and I'm never shown them again for a month in which nothing on them changes.
9. From the month when I'm told that my changes save money, I'm ahead and I stay ahead, even after
   exit charges and setup fees.
10. The same input and effort always give the same quote or refusal, in any order of my changes. More
    effort never changes a quote that less effort gave.
11. An offer that I write as README.md advises gives the bills that its words promise.

## Other rules
- The old bill has the best grouping too, in every month. A family that's on a worse grouping today
  would save more than is shown.
- A bundle's discount stops at the price of its services. A bundle that's worth nothing isn't shown. Of
  two groupings that are worth the same, either may be.
- A bundle's percentage and a gift's repayment are rounded down to a cent.
- The saving counts only money that's paid to the provider, and not the worth of an extra that ends.
- Time goes by whole months. Nothing is charged for part of one, and there's no notice period.
- A commitment's percentage counts every month that's left of its term, even past 9999-12.
- A free extra counts toward conditions like any other service. Two services that require each other
  last until one of them ends.
- When a service also ends, its reason lists every plan of the need, even one that the family never had.
- A service that's named twice in an agreement counts once, and so does a plan in a need. So like gifts
  for "tv" and for "tv, tv" are refused as the same gift, and needs for "a, b" and for "a, a, b" as
  having the same plans.
- A service that's being added can't also be dropped or switched, since the household doesn't have it.
- If several changes are wrong, one of them is named.
- A household is refused if one of its services already lacks what it requires.
- The limit on the search covers every change to either bill, even past the table, since those decide the
  long run. So showing fewer months doesn't avoid a refusal.
- Amounts that add up to more than 64 bits of cents are refused.
- The library's types may gain fields with defaults, so a pattern that lists every field may need a `..`.
