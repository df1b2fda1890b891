import ./src/testing/helpers { asking, example_account, household_on, month, percent_catalog }

// Lists the old bill and the new one, for each month from which the quote lists them.
fn listed_bills(answer: Quote) -> List<Text> {
  answer.periods.map(each => "{each.old_bill.total} and {each.new_bill.total} from {each.from}")
}

// The household has a service on each of these plans since 2026-05, and drops the one called `id`.
fn drop_one(offers: Catalog, plans: [Text], id: Text, months: Months = 24) -> Quote {
  quote(Account(offers, household_on(plans, since: "2026-05")), [id], month("2027-02"), months)
}

// Dropping services.

test "the family drops television, and keeps its internet and three lines" {
  answer = quote(example_account(), ["tv"], month("2027-02"), 9)
  bill = answer.periods[0].new_bill
  expect bill.awards.map(award => "{award.bundle.id} {award.discount}").sorted()
    == ["fiber-and-mobile 10.00", "two-lines 16.00"]

  // 60 + 40 + 40 + 25 + 12 - 26, against 149 for three months and 189 after them.
  expect answer.months.all(each => each.new_bill == 151.00)
  expect answer.months.map(each => each.total_saved)
    == [-199, -201, -203, -165, -127, -89, -51, -13, 25]
  expect answer.saves_from == month("2027-10")
}

test "the first saving month doesn't depend on how many months are shown" {
  answer = quote(example_account(), ["tv"], month("2027-02"), each(1, 8, 600))
  expect answer.saves_from == month("2027-10")
}

test "dropping nothing changes nothing" {
  answer = quote(example_account(), [], month("2027-02"))
  expect answer.periods.all(period => period.old_bill == period.new_bill)
  expect answer.months.all(each => each.total_saved == 0) and answer.saves_from is none
}

test "dates have to be after every start, and inside the calendar" {
  account = example_account()
  expect quote(account, ["tv"], month("2026-07")) fails :not_started("cleo", _)
  expect quote(account, ["tv"], month("2026-08")).settlement.total == 295.00
  expect quote(account, ["tv"], month("9999-12"), 1).saves_from == month("9999-12")
  expect quote(account, ["tv"], month("9999-12"), 2) fails :past_calendar

  var home = account.household
  home.gifts[0].since = month("2030-01")
  expect quote(Account(account.catalog, home), ["tv"], month("2027-02")) fails :not_started(
    "tablet",
    _,
  )
}

test "an offer that the family doesn't get starts no new period when it ends" {
  account = example_account()
  var offers = account.catalog
  offers.bundles.push(Bundle {
    id: "five-lines",
    needs: [Need { plans: ["mobile-basic"], count: 5 }],
    discount: :amount(20),
    through: month("2027-08"),
  })

  answer = quote(Account(offers, account.household), ["tv"], month("2027-02"))
  expect answer.periods.map(period => period.from) == [month("2027-02"), month("2027-05")]
}

test "stacked bundles can take off more than their service costs, so dropping it costs money" {
  offers = Catalog {
    plans: [Plan { id: "fiber", price: 60 }, Plan { id: "line", price: 10 }],
    bundles: ["a", "b", "c"].map(id => Bundle {
      id,
      needs: [Need { plans: ["line"] }],
      discount: :amount(10),
    }),
  }

  answer = drop_one(offers, ["fiber", "line"], "s1")
  expect listed_bills(answer) == ["40.00 and 60.00 from 2027-02"]
  expect answer.saves_from is none
}

test "tiers that exclude each other are both given, if there are lines enough" {
  offers = Catalog {
    plans: [Plan { id: "line", price: 10 }],
    bundles: [
      Bundle { id: "two", needs: [Need { plans: ["line"], count: 2 }], discount: :amount(5) },
      Bundle {
        id: "three",
        needs: [Need { plans: ["line"], count: 3 }],
        discount: :amount(9),
        excludes: ["two"],
      },
    ],
  }

  answer = drop_one(offers, List<Text>.filled(5, "line"), "s0")
  expect listed_bills(answer) == ["36.00 and 31.00 from 2027-02"]
  expect answer.periods[0].old_bill.awards.map(each => each.bundle.id).sorted() == ["three", "two"]
}

test "a loss that begins long after the table still decides the long run" {
  fiber = Need { plans: ["fiber"] }
  offers = Catalog {
    plans: [Plan { id: "fiber", price: 60 }, Plan { id: "tv", price: 20 }],
    bundles: [
      Bundle { id: "duo", needs: [fiber, Need { plans: ["tv"] }], discount: :amount(21) },
      Bundle {
        id: "solo",
        needs: [fiber],
        discount: :amount(10),
        excludes: ["duo"],
        through: month("2099-12"),
      },
    ],
  }

  answer = drop_one(offers, ["fiber", "tv"], "s1", months: 1)
  expect listed_bills(answer) == ["59.00 and 50.00 from 2027-02", "59.00 and 60.00 from 2100-01"]
  expect answer.saves_from is none
}

// Drops a service that costs a cent a month, and has a commitment with this fee.
fn first_saving_after(fee: Amount) -> YearMonth? {
  offers = Catalog {
    plans: [Plan { id: "news", price: 0.01 }],
    commitments: [Commitment { id: "contract", months: 24, fee }],
  }

  var home = household_on(["news"], since: "2026-05")
  home.commitments = [Agreement { terms: "contract", since: month("2026-05"), services: ["s0"] }]
  quote(Account(offers, home), ["s0"], month("2027-02")).saves_from
}

test "a saving can start in the calendar's last month, and no later" {
  expect first_saving_after(956.74) == month("9999-12")
  expect first_saving_after(956.75) is none
}

test "the bills are listed again when an extra's price rises, but not while it's free" {
  app = Plan {
    id: "app",
    price: 8,
    intro: Intro { price: 3, months: 12 },
    requires: [Need { plans: ["tv"] }],
    free_with: [Need { plans: ["fiber"] }],
  }

  offers = Catalog { plans: [Plan { id: "tv", price: 30 }, Plan { id: "fiber", price: 60 }, app] }
  expect listed_bills(drop_one(offers, ["tv", "fiber", "app"], "s1"))
    == ["90.00 and 33.00 from 2027-02", "90.00 and 38.00 from 2027-05"]

  without_tv = drop_one(offers, ["tv", "fiber", "app"], "s0")
  expect without_tv.stranded.map(each => each.service.plan) == ["app"]
  expect listed_bills(without_tv) == ["90.00 and 60.00 from 2027-02"]
}

test "a free extra can make another one free" {
  plans = [
    Plan { id: "fiber", price: 60 },
    Plan { id: "music", price: 10, free_with: [Need { plans: ["fiber"] }] },
    Plan { id: "podcasts", price: 4, free_with: [Need { plans: ["music"] }] },
  ]

  account = Account(Catalog { plans }, household_on(["fiber", "music", "podcasts"]))
  row = quote(account, ["s0"], month("2027-02")).months[0]
  expect row.old_bill == 60.00 and row.new_bill == 10.00
}

test "free_with makes every service on its plan free, however many there are" {
  plans = [
    Plan { id: "line", price: 30 },
    Plan { id: "second-line", price: 30, free_with: [Need { plans: ["line"] }] },
  ]

  account = Account(Catalog { plans }, household_on(["line", "second-line"]))
  row = quote(account, [each("s0", "s1")], month("2027-02")).months[0]
  expect row.old_bill == 30.00 and row.new_bill == 30.00

  home = household_on(["line", "second-line", "second-line", "second-line"])
  expect quote(Account(Catalog { plans }, home), [], month("2027-02")).months[0].old_bill == 30.00
}

test "like gifts from different months are both repaid" {
  offers = Catalog {
    plans: [Plan { id: "tv", price: 30 }, Plan { id: "internet", price: 60 }],
    gifts: [Gift { id: "tablet", value: 120, months: 12 }],
  }

  var home = household_on(["tv", "internet"])
  home.gifts = [
    Agreement { terms: "tablet", since: month("2027-02"), services: ["s0", "s1"] },
    Agreement { terms: "tablet", since: month("2027-01"), services: ["s1", "s0"] },
  ]

  settlement = quote(Account(offers, home), ["s0"], month("2027-02")).settlement
  expect settlement.gifts.map(gift => gift.owed else 0) == [120.00, 110.00]
  expect settlement.total == 230.00
}

// This stops compiling if `quote` gains a failure, or a record gains a field with no default.
test "a caller that only drops services needs no case or field for the other changes" {
  row = Month {
    month: month("2027-02"),
    old_bill: 149,
    new_bill: 151,
    exit_charges: 197,
    total_saved: -199,
  }

  account = example_account()
  answer = quote(account, ["tv"], row.month, 1) catch e {
    match e {
      BadId(:repeated(_, _) | :unknown(_, _)) | BadDate(:not_started(_, _) | :past_calendar) =>
        panic("bad input")
      TooLarge(_) | TooManyBundles(_) => panic("too much")
    }
  }

  Quote { from, dropped, stranded, kept, settlement, periods, saves_from, .. } = answer
  expect answer
    == Quote { from, dropped, stranded, kept, settlement, periods, months: [row], saves_from }
}

// Switching and adding services.

fn example_quote(drop: Str = "", switch: Str = "", add: Str = "") -> Quote {
  quote_changes(example_account(), asking(drop, switch, add), month("2027-02"))
}

// Lists the new bill, and each month in which it changes.
fn new_bills(answer: Quote) -> Text {
  var periods = answer.periods
  periods.dedup_by(period => period.new_bill.total)
  periods.map(period => "{period.new_bill.total} from {period.from}").join(", ")
}

// Gives the total saved in the month from which money is saved.
fn payback(answer: Quote) -> Text {
  row = answer.months.first_where(each => each.month == answer.saves_from) else return "never"
  "{row.total_saved} in {row.month}"
}

test "a smaller package keeps the bundle and the contract, but not the extras or the gift" {
  answer = example_quote(switch: "tv=tv-lite")
  bill = answer.periods[0].new_bill
  expect answer.stranded.map(each => each.service.id) == ["sports", "replays"]
  expect bill.lines.any(line => line.service.id == "movies" and line.price == 12.00)
  expect bill.awards.any(award => award.bundle.id == "all-in")
  expect answer.settlement.commitments.all(each => each.owed is none)
  expect answer.settlement.total == 125.00
  expect new_bills(answer) == "141.00 from 2027-02, 156.00 from 2027-05"
  expect answer.months[..4].map(row => row.old_bill) == [149, 149, 149, 189]
  expect answer.setup_fees == 20.00 and answer.months[0].total_saved == -137.00
  expect payback(answer) == "11.00 in 2027-08"
}

test "an addition saves what a drop would end, and gets its whole introductory period" {
  answer = example_quote(drop: "tv", add: each("shows=stream", "shows=stream more=match-replays"))
  expect answer.stranded == []
  expect answer.settlement.total == 197.00
  expect new_bills(answer) == "168.00 from 2027-02, 175.00 from 2027-08"
  expect answer.setup_fees == 5.00 and payback(answer) == "14.00 in 2028-10"
}

test "a plan that's dropped and added again earns its introductory price again" {
  answer = quote_changes(example_account(), asking(drop: "tv", add: "box=tv"), month("2028-05"))
  expect answer.settlement.total == 0
  expect listed_bills(answer)
    == ["189.00 and 149.00 from 2028-05", "189.00 and 189.00 from 2029-05"]
  expect answer.months[12].month == month("2029-05") and answer.months[12].total_saved == 480.00
  expect answer.saves_from == month("2028-05")
}

test "a switch doesn't start the introductory period again" {
  answer = example_quote(switch: "tv=stream")
  expect answer.stranded == []
  expect answer.settlement.total == 197.00
  expect new_bills(answer) == "175.00 from 2027-02"
  expect answer.setup_fees == 5.00 and payback(answer) == "14.00 in 2029-01"
}

test "a gift that's broken by a drop and by a switch is repaid once" {
  answer = example_quote(drop: "internet", switch: "tv=tv-lite")
  expect answer.settlement.commitments.map(each => each.owed) == [none, 150.00]
  expect answer.settlement.total == 275.00
  expect new_bills(answer) == "121.00 from 2027-02, 136.00 from 2027-05"
  expect answer.setup_fees == 20.00 and payback(answer) == "1.00 in 2027-08"
}

test "an addition doesn't stand in for a dropped service in an agreement" {
  expect example_quote(drop: "tv", add: each("box=tv", "box=tv-lite")).settlement.total == 197.00
}

test "a cheaper line saves money at once, and one more line never does" {
  cheaper = example_quote(switch: "ana=mobile-basic")
  expect cheaper.periods[0].new_bill.awards.any(
    award => award.bundle.id == "two-lines" and award.discount == 13.00
  )
  expect new_bills(cheaper) == "137.00 from 2027-02, 177.00 from 2027-05"
  expect cheaper.months[0].total_saved == 12.00 and cheaper.saves_from == month("2027-02")

  more = example_quote(add: "dan=mobile-basic")
  expect new_bills(more) == "174.00 from 2027-02, 214.00 from 2027-05"
  expect more.saves_from is none
}

test "a switch or an addition that couldn't work is refused, and not left out" {
  expect example_quote(drop: "tv", add: "more=match-replays") fails :unmet_need("more", _)
  expect example_quote(switch: "tv=sports-pack") fails :unmet_need("tv", _)
}

test "changes that only drop services get the quote for dropping them" {
  expect example_quote(drop: "tv ben") == quote(example_account(), ["ben", "tv"], month("2027-02"))
  expect example_quote() fails BadChange.no_change
}

test "a setup fee is paid in full for each service that's new to its plan, even if it's free" {
  offers = Catalog {
    plans: [
      Plan { id: "fiber", price: 60, setup: 99 },
      Plan { id: "music", price: 10, setup: 3, free_with: [Need { plans: ["fiber"] }] },
    ],
    bundles: ["a", "b"].map(id => Bundle {
      id,
      needs: [Need { plans: ["fiber"] }],
      discount: :percent(100),
    }),
  }

  account = Account(offers, household_on(["fiber", "fiber", "music"]))
  answer =
    quote_changes(account, asking(switch: "s1=music", add: "more=music"), month("2027-02"), 2)
  expect answer.setups.map(each => "{each.service.id} {each.old_plan else "-"} {each.fee}")
    == ["s1 fiber 3.00", "more - 3.00"]
  expect answer.months.map(row => [row.new_bill, row.exit_charges, row.setup_fees])
    == [[0, 0, 6], [0, 0, 0]]
  expect answer.months[1].total_saved == -6.00
}

test "setup fees that are too large to add up are refused" {
  var offers = example_account().catalog
  offers.plans.push(Plan { id: "gold", price: 1, setup: Money.units(Int.max_value()) })
  account = Account(offers, example_account().household)
  changes = each(asking(add: "a=gold b=gold"), asking(switch: "tv=gold"))
  expect quote_changes(account, changes, month("2027-02")) fails TooLarge {}
}

// A commitment's percentage.

fn percent_quote(changes: Changes, from: Str, offers: Catalog = percent_catalog()) -> Quote {
  quote_changes(Account(offers, example_account().household), changes, month(from))
}

// Lists each commitment that's broken, and then all of the exit charges.
fn fees(answer: Quote) -> Text {
  rows = answer.settlement.commitments.filter_map(each => {
    "{each.agreement.terms} {try each.owed} for {each.months_left}"
  })

  (rows + ["{answer.settlement.total} in all"]).join(", ")
}

test "a percentage of the price is added to the fee, until the term is over" {
  answer = percent_quote(asking("internet"), "2027-02")
  expect fees(answer) == "fiber-contract 600.00 for 15, 725.00 in all"
  expect answer.saves_from == month("2034-08")
  expect fees(percent_quote(asking("internet"), "2028-04"))
    == "fiber-contract 180.00 for 1, 188.33 in all"
  expect fees(percent_quote(asking("internet"), "2028-05")) == "0.00 in all"
}

test "a percentage is added to the monthly amount, up to the cap" {
  answer = percent_quote(asking("tv"), "2027-07")
  expect fees(answer) == "tv-contract 97.00 for 4, 180.33 in all"
  expect answer.saves_from == month("2027-11")
  expect fees(percent_quote(asking("tv"), "2027-06")) == "tv-contract 120.00 for 5, 211.66 in all"
}

test "a switch pays the percentage on its old plan, unless it's allowed" {
  expect fees(percent_quote(asking(switch: "tv=stream"), "2027-07"))
    == "tv-contract 97.00 for 4, 180.33 in all"
  expect fees(percent_quote(asking(switch: "tv=tv-lite"), "2027-07")) == "83.33 in all"
}

test "a percentage of an introductory price is rounded down once" {
  var offers = percent_catalog()
  offers.commitments[0] = Commitment { id: "tv-contract", months: 12, percent: 12.5 }
  expect fees(percent_quote(asking("tv"), "2027-02", offers))
    == "tv-contract 9.37 for 3, 134.37 in all"
}

// At the first month's price for all of them, it would cost 43.75 from 2027-04 and then 97.50.
test "each month counts at its own price, so waiting past an introductory one costs no more" {
  var offers = percent_catalog()
  offers.commitments[0] = Commitment { id: "tv-contract", months: 18, percent: 25 }
  owed = ["2027-03", "2027-04", "2027-05", "2027-06"].map(from => {
    percent_quote(asking("tv"), from, offers).settlement.commitments[0].owed else 0
  })

  expect owed == [110.00, 103.75, 97.50, 81.25]
  expect fees(percent_quote(asking("tv"), "2027-04")) == "tv-contract 120.00 for 7, 228.33 in all"
}

// The household also has "extras" for these services, with 10 months left at their whole prices.
fn extras_quote(
  changes: Changes,
  services: Ids = ["sports", "movies", "ana"],
  allows: List<Text> = [],
) -> Quote {
  var offers = percent_catalog(), home = example_account().household
  offers.commitments.push(Commitment { id: "extras", months: 24, percent: 100, allows })
  home.commitments.push(Agreement { terms: "extras", since: month("2026-05"), services })
  quote_changes(Account(offers, home), changes, month("2027-07"))
}

test "only the services that leave count, and a free extra costs nothing" {
  expect fees(extras_quote(asking("tv")))
    == "tv-contract 97.00 for 4, extras 100.00 for 10, 280.33 in all"
  expect fees(extras_quote(asking("ana sports"))) == "extras 500.00 for 10, 500.00 in all"
  expect fees(extras_quote(asking("movies"))) == "extras 0.00 for 10, 0.00 in all"

  // It's free on the old bill, though it wouldn't be without tv.
  expect extras_quote(asking("movies tv")).settlement.commitments[2].owed == 100.00
}

test "an allowed switch pays no percentage when another service breaks the commitment" {
  changes = asking(drop: "sports", switch: "ana=mobile-basic")
  expect extras_quote(changes, allows: ["mobile-basic"]).settlement.total == 100.00
  expect extras_quote(changes).settlement.total == 500.00
}

test "a service that's named twice pays the percentage once" {
  expect extras_quote(asking("ana"), services: ["ana", "ana"]).settlement.total == 400.00
}

// Drops two lines in the first month of one commitment for both.
fn two_line_fee(price: Amount, commitment: Commitment) -> Amount {
  offers = Catalog { plans: [Plan { id: "line", price }], commitments: [commitment] }
  var home = household_on(["line", "line"])
  since = month("2026-01")
  home.commitments = [Agreement { terms: commitment.id, since, services: ["s0", "s1"] }]
  quote(Account(offers, home), ["s0", "s1"], since, 1).settlement.total
}

test "a percentage is rounded for the whole commitment, and not for each service" {
  expect two_line_fee(0.01, Commitment { id: "month", months: 1, percent: 50 }) == 0.01
}

test "a term can outlast the calendar, and only a fee that's too large to hold is refused" {
  forever = Commitment { id: "forever", months: 120_000, percent: 100 }
  expect two_line_fee(1.00, forever) == 240_000.00

  dear: Amount = 1_000_000_000_000
  expect two_line_fee(dear, forever) fails TooLarge {}
  expect two_line_fee(dear, Commitment { ..forever, cap: 5.00 }) == 5.00
  expect two_line_fee(dear, Commitment { ..forever, percent: 0.01 }) == 24_000_000_000_000
}
