# Reviews

## 2027-01-07, of 5f1a5a2
Two bugs were found. Neither gives a wrong amount.

### What was tried
- About 70,000 drawn requests through the built command, against a new brute-force model: up to ten
  services and six bundles, with ties, tiers, chains of losses, switches, additions, gifts and percentage
  fees. Every row of every table matched, as did each month named and each refusal for an unmet need.
- About 90 odd files and command lines: bad percentages and dates, nulls, repeated keys, files that are cut
  short, doubled or piped, control characters in ids, the calendar's end and amounts near 64 bits. None
  panicked or was misread.
- The library from another project: `percent` set in code, changes reordered, repeated and made later, more
  effort, an empty household, and a catalog written to JSON and read back.
- Times for 13 shapes of offer on 12 to 30 channels, 900 price lists for three tiers, and 2,000 services.

### Bug 1: three tiers of a channel pack get no quote if they also need television
**Input.** Twenty channels cost 1.00 to 20.00, and television costs 40.00. The offer is 10%, 15% or 20%
off television with any 5, 10 or 15 channels, and the tiers exclude each other.

```python
import json
channels = [f"c{n}" for n in range(1, 21)]
plans = [{"id": c, "price": int(c[1:])} for c in channels] + [{"id": "tv", "price": 40}]
bundles = [{"id": f"any-{n}", "needs": [{"plans": channels, "count": n}, {"plans": ["tv"]}],
            "discount": {"percent": 5 + n}, "excludes": [f"any-{m}" for m in range(5, n, 5)]}
           for n in (5, 10, 15)]
services = [{"id": p["id"], "plan": p["id"], "since": "2026-05"} for p in plans]
json.dump({"plans": plans, "bundles": bundles}, open("tmp/catalog.json", "w"))
json.dump({"services": services}, open("tmp/household.json", "w"))
```

    tmp/unbundle tmp/catalog.json tmp/household.json c20 --from 2027-02

**Right answer.** Bills of 203.00 and 186.00, within seconds. There's one television, so only one tier can
be given: 20% off it and the 15 dearest channels. README.md says that ordinary offers stay within the
limit, and that such tiers take about 0.01 s, as they do without the need for television.

**What it did.** It exits with 2 after about 2 s: "too many bundles compete to find the best grouping".
`--effort 2` gives the right bills. With more channels and `--effort 1000`, 22 take 14 s, 24 take 53 s, and
26 take 169 s and 1.4 GB. The plain tiers on 20 channels, with drawn prices, are refused too if one more
bundle excludes them, such as 5.00 off fiber with either of two channels. Rule 6 in NOTES.md permits a
refusal at the limit, so the fault is that so small an offer reaches it.

### Bug 2: the bills are listed again in a month in which neither changes
**Input.** Add this to the end of the example catalog's bundles, and run README.md's first command. The
family never gets this offer, since "all-in" is worth more.

```json
{"id": "promo", "needs": [{"plans": ["tv"]}], "discount": {"amount": 2},
 "excludes": ["fiber-and-mobile", "all-in"], "through": "2027-08"}
```

**Right answer.** examples/drop-tv.txt, unchanged, with bills from 2027-02 and from 2027-05. README.md says,
and called it proved, that the bills are "only listed again from a month in which one of them changes".

**What it did.** It prints a third table, "Each month from 2027-09", whose every row is the same as in the
one from 2027-05. That tells the family of a change that doesn't happen. It did so for 162 of 600 small
offers like this one, added to the example.

### For the owner to decide
Each of these was seen, and follows README.md or NOTES.md as they stand, but could hurt a family.
- **Stacked bundles can pay more than a service costs.** With fiber at 60.00 and three bundles of 10.00 on a
  line of 10.00, the bill is 40.00, and dropping the line "doesn't save money". One forgotten `excludes`
  does that, with no warning.
- **Tiers that exclude each other are given together,** on different services. Five lines get both "5.00
  off two" and "9.00 off three". If the provider gives one tier to a household, the old bill is 5.00 too
  low, and dropping a line of 10.00 is shown to save 5.00 where it saves 10.00.
- **The old bill is the best one possible, and may not be the one that the family pays.** A household
  can't say which bundles it has, so the exit charges may pay off sooner than is shown.
- **A far-off loss decides the headline.** A family that saves 9.00 a month through 2099, and then loses
  1.00 a month, is told only that it "doesn't save money in the long run".
- **Dropping a plan and adding it again earns its introductory price again.** In the example,
  `tv --add tv2=tv --from 2028-05` saves 40.00 a month for a year, and keeps the bundle and the extras. A
  catalog can't keep that price for new customers.
- **One contract that's entered twice with different services is charged twice.** The same terms and month,
  once for the line and once for the line and fiber, cost 150.00 each when the line is dropped.
- **NOTES.md's open question can double a fee.** If "tv-contract" has only its 18 months and a `percent` of
  25, dropping tv from 2027-02 costs 116.25. At that month's price for all nine months, it would be 56.25.
- **Following the chain of losses has no limit,** and README.md doesn't list it among the parts that have
  none. With 1,000 services that each require another, of which half end, it takes 6 s, and with 2,000 it
  takes 47 s. With 200 it takes 0.04 s, so no family would notice.

## 2027-01-07, of df9543e
A second look at the same code, where the review above didn't go. One new bug was found, and it gives no
wrong amount. The two above are still open. What README.md calls proved wasn't checked again.

### What was tried
- The best grouping, at larger sizes, against a new exhaustive search: about 9,900 drawn accounts, with 11
  to 15 services and up to ten bundles, or up to six services and 16 bundles. They had free services,
  prices of a few cents and all but equal percentages. The discounts on both bills matched to the cent.
  Another 48 were too large for that search.
- README.md's advice on writing a catalog, followed word for word: repeats of an offer, and a free second
  line. That found the bug, and the first two items for the owner.
- Times for 14 shapes of offer on 12 to 30 channels, families of up to 12 lines whose introductory prices
  end in different months, 5,000 plans with 2,000 bundles, 1,500 rivals for one line, and a table that
  runs to 9999-12.
- About 80 odd inputs: byte order marks, UTF-16 and Latin-1, amounts with exponents or in quotes, a discount
  of both kinds, deep nesting, linked files, repeated options, a full disk, and ids that are empty, wide or
  like options. None panicked or was misread.

### Bug 3: "10% off each channel" gets no quote for 18 channels
**Input.** Eighteen channels cost 1.00 to 18.00. The offer is written as README.md says to write a repeat:
a bundle for each, which excludes the others.

```python
import json
channels = [f"c{n}" for n in range(1, 19)]
plans = [{"id": c, "price": int(c[1:])} for c in channels]
bundles = [{"id": f"off-{n}", "needs": [{"plans": channels}], "discount": {"percent": 10},
            "excludes": [f"off-{m}" for m in range(n)]} for n in range(len(channels))]
services = [{"id": c, "plan": c, "since": "2026-05"} for c in channels]
json.dump({"plans": plans, "bundles": bundles}, open("tmp/catalog.json", "w"))
json.dump({"services": services}, open("tmp/household.json", "w"))
```

    tmp/unbundle tmp/catalog.json tmp/household.json c1 --from 2027-02

**Right answer.** Bills of 153.90 and 153.00, within seconds. The bundles are all alike and there's one for
every channel, so each channel gets its 10%. README.md says that ordinary offers should stay within the
limit. With a bundle that names just its own channel, the same offer takes under 0.1 s.

**What it did.** It exits with 2 after about 2 s: "too many bundles compete to find the best grouping".
`--effort 2` gives the right bills. With `--effort 1000`, 20 channels take 15 s, 22 take 76 s, and 24 take
280 s. With prices drawn from 1.99 to 19.99, 15 channels are refused, as are 20 with "15% off each pair".
Unlike in bug 1, each bundle has just one need. As there, NOTES.md permits a refusal at the limit, so the
fault is that so plain an offer reaches it.

### For the owner to decide
Each of these was seen, and follows README.md or NOTES.md as they stand, but could hurt a family. The first
three give a wrong idea of the saving, with no warning.
- **README.md's "free second line" makes any number of lines free.** With its two plans and four lines at
  30.00, switching three to "second-line" is quoted a bill of 30.00. With two of each, dropping a paid line
  leaves both second lines free, and is shown to save 30.00 a month. If each paid line earns one free one,
  it saves nothing. `free_with` can't say how many extras a service makes free.
- **README.md's advice on repeats fails if they share a service.** Take "10.00 off each line, with fiber",
  fiber at 60.00 and three lines at 30.00. As three bundles that exclude each other, only one is given, so
  the bill is 140.00 and not 120.00, and dropping fiber is shown to save 50.00 where it saves 30.00. Without
  `excludes`, one line keeps all three discounts when the other two are dropped. Tiers of fiber with one,
  two and three lines are right, but README.md doesn't say to write it that way.
- **Two needs with the same plans are met by one service.** A bundle that lists "a or b" twice, for "any
  two", is accepted, and is still given when only one service is left.
- **Offers that a family can't get can cost it its quote.** Bug 3's offer on 16 channels is quoted in 1 s.
  It's refused once the catalog has two offers that end in 2027-03 and 2027-04, on a plan that the family
  doesn't have. So a provider's whole catalog reaches the limit much sooner than README.md's times suggest.
- **Nothing says that waiting a month would be cheaper.** In the example, `internet --from 2028-04` costs
  158.33 and saves money from 2029-11. From 2028-05 it costs nothing, and saves money at once. The only hint
  is the 1 under "Months left".
