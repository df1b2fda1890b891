// These tests run the real main on a simulated machine.
import server/scenarios { CommandResult, run_command, write_file }
import ../catalog { Bundle, Need }
import ../household { Agreement }
import ../testing/helpers {
  catalog_json, example_account, example_catalog, household_json, household_on, month,
}

const example_report: Str = embed "../../examples/drop-tv.txt"
const switch_report: Str = embed "../../examples/switch-tv.txt"

fn with_tool(scene: fn()) {
  scenarios.run(
    main,
    autostart: false,
    files: [("offers", catalog_json), ("home", household_json)],
    scene,
  )
}

fn refusal(message: Str) -> CommandResult {
  CommandResult { exit_code: 2, stderr: "unbundle: {message}\n" }
}

// Dropping services.

test "the README's example" with scenarios {
  with_tool(() => {
    expect run_command("offers home tv --from 2027-02 --months 10")
      == CommandResult { stdout: example_report }
  })
}

test "the report is the same in any order of the services" with scenarios {
  with_tool(() => {
    first = run_command("offers home tv sports ben --from 2027-02")
    expect first.stdout.starts_with(
      "Dropping ben, sports, tv in 2027-02 saves money from 2027-06 on.\n"
    )
    expect run_command("offers home sports ben tv ben --from 2027-02") == first
  })
}

test "dropping a free extra never saves money" with scenarios {
  with_tool(() => {
    output = run_command("offers home backup --from 2030-01").stdout
    expect output.starts_with(
      "Dropping backup in 2030-01 doesn't save money in the long run.\n\nEach"
    )
  })
}

test "a drop's report only shows the plans that a need lists" with scenarios {
  with_tool(() => {
    write_file("offers", catalog_json.replace(`["tv", "stream"]`, `["tv"]`))
    expect run_command("offers home tv --from 2027-02 --months 10")
      == CommandResult { stdout: example_report.replace("tv or stream", "tv") }
  })
}

test "a need for several services is spelled out" with scenarios {
  with_tool(() => {
    three_lines = `[{"plans": ["mobile-basic", "mobile-max"], "count": 3}]`
    write_file("offers", catalog_json.replace(`[{"plans": ["tv", "stream"]}]`, three_lines))
    expect run_command("offers home ben --from 2027-02").stdout
      .contains("\nsports     3 of mobile-basic or mobile-max\n")
  })
}

test "more effort gives the same report, and an effort out of range is refused" with scenarios {
  with_tool(() => {
    command = "offers home tv --from 2027-02 --months 10 --effort"
    expect run_command("{command} 1000") == CommandResult { stdout: example_report }
    for effort in ["0", "1001"] {
      expect run_command("{command} {effort}") == refusal("--effort must be 1 to 1000 (see --help)")
    }
  })
}

// Adds a last bundle to the example's catalog, which takes 2.00 off television through 2027-08.
fn write_promo(excludes: List<Text>) {
  var offers = example_catalog()
  offers.bundles.push(Bundle {
    id: "promo",
    needs: [Need { plans: ["tv"] }],
    discount: :amount(2),
    excludes,
    through: month("2027-08"),
  })

  write_file("offers", json.encode(offers))
}

test "the bills aren't listed again when an offer that's never given runs out" with scenarios {
  with_tool(() => {
    write_promo(["fiber-and-mobile", "all-in"])
    expect run_command("offers home tv --from 2027-02 --months 10")
      == CommandResult { stdout: example_report }
  })
}

test "the bills are listed again when a discount on one of them runs out" with scenarios {
  with_tool(() => {
    write_promo([])
    rows =
      run_command("offers home tv --from 2027-02").stdout.lines().map(row => row.words().list())
    expect rows.filter(row => row.has("Each")).map(row => row[3])
      == ["2027-02", "2027-05", "2027-09"]
    expect rows.filter(row => row.first() == "Total").map(row => row[1])
      == ["147.00", "187.00", "189.00"]
  })
}

// Switching and adding services.

test "the README's switch, named once or twice" with scenarios {
  with_tool(() => {
    for switches in ["--switch tv=tv-lite", "--switch tv=tv-lite --switch tv=tv-lite"] {
      expect run_command("offers home {switches} --from 2027-02 --months 10")
        == CommandResult { stdout: switch_report }
    }
  })
}

test "drops and additions can be mixed, in any order" with scenarios {
  with_tool(() => {
    changes = ["tv", "--add shows=stream", "--add more=match-replays"]
    first = run_command("offers home {changes.join(" ")} --from 2027-02")
    expect first.stdout.starts_with("These changes in 2027-02 save money from 2028-10 on.\n")
    for order in [[0, 2, 1], [1, 0, 2], [1, 2, 0], [2, 0, 1], [2, 1, 0]] {
      expect run_command("offers home {order.map(at => changes[at]).join(" ")} --from 2027-02")
        == first
    }
  })
}

test "a switch or an addition splits at its first =" with scenarios {
  with_tool(() => {
    write_file("offers", catalog_json.replace("tv-lite", "tv=lite"))
    expect run_command("offers home --switch tv=tv=lite --add box=tv=lite --from 2027-02").stdout
      .contains(
        "\nbox      -         tv=lite       20.00\ntv       tv        tv=lite       20.00\n"
      )
  })
}

test "a change that can't be made is named, and nothing is quoted" with scenarios {
  (changes, message) = each(
    ("tv --add more=match-replays", `"more" would lack the services that its plan requires`),
    ("--switch tv=sports-pack", `"tv" would lack the services that its plan requires`),
    ("--switch tv=tv", `"tv" is already on the plan "tv"`),
    ("tv --switch tv=tv-lite", `"tv" can't be both dropped and switched`),
    ("--switch tv=tv-lite --switch tv=stream", `"tv" is given two different plans`),
    ("tv --add tv=stream", `"tv" can't be added, since the household has a service with that id`),
    ("--switch radio=stream", `there's no service called "radio"`),
    ("--add shows=cable", `there's no plan called "cable"`),
    ("--switch tv", `"tv" names no plan; write SERVICE=PLAN`),
    ("--add y --add x", `"x" names no plan; write SERVICE=PLAN`),
    ("--add x --add y", `"x" names no plan; write SERVICE=PLAN`),
  )
  with_tool(() => {
    expect run_command("offers home {changes} --from 2027-02") == refusal(message)
  })
}

// A commitment's percentage.

// Gives the example's catalog a `percent`, beside another of an entry's fields.
fn write_percent(beside: Str, percent: Str) {
  write_file("offers", catalog_json.replace(beside, beside + `, "percent": ` + percent))
}

test "a commitment's row shows its whole fee, with the percentage" with scenarios {
  with_tool(() => {
    write_percent(`"fee": 150`, "50")
    output = run_command("offers home internet --from 2027-02").stdout
    expect output.starts_with("Dropping internet in 2027-02 saves money from 2034-08 on.\n")
    expect output.contains("""
      Agreement       For           Outcome      Months left    Owed
      tv-contract     tv            goes on                9       -
      fiber-contract  internet      exit fee              15  600.00
      tablet          internet, tv  gift repaid           15  125.00
      Exit charges                                            725.00
      """)
  })
}

test "a percentage of 0, or one on a commitment that goes on, changes no report" with scenarios {
  (beside, percent) = each((`"cap": 120`, "0"), (`"fee": 150`, "100"))
  with_tool(() => {
    write_percent(beside, percent)
    expect run_command("offers home tv --from 2027-02 --months 10")
      == CommandResult { stdout: example_report }
  })
}

test "a percentage that's out of range, too exact or on a gift is refused" with scenarios {
  (beside, percent, message) = each(
    (`"fee": 150`, "100.01", `"commitments[1].percent": must be 0 to 100`),
    (`"fee": 150`, "-1", `"commitments[1].percent": must be 0 to 100`),
    (
      `"fee": 150`,
      "12.345",
      `"commitments[1].percent": must have at most 2 digits after the point`,
    ),
    (`"value": 200`, "50", `"gifts[0]": line 42: the name at column 36 isn't allowed here`),
  )
  with_tool(() => {
    write_percent(beside, percent)
    expect run_command("offers home tv --from 2027-02") == refusal("offers: {message}")
  })
}

// Input that is wrong or hostile.

test "a mistake is named, and nothing is quoted" with scenarios {
  with_tool(() => {
    expect run_command("offers home --from 2027-02")
      == refusal("name at least one service to drop, switch or add")
    expect run_command("offers home fax --from 2027-02")
      == refusal(`there's no service called "fax"`)
    expect run_command("offers home tv --from 2020-01")
      == refusal(`"internet" only starts in 2026-05, after the cancellation`)
    expect run_command("offers x tv --from 2027-02") == refusal(`"x": no such file or folder`)

    write_file("typo", catalog_json.replace("free_with", "free_width"))
    expect run_command("typo home tv --from 2027-02") == refusal(
      `typo: "plans[8]": line 11: free_width isn't allowed here. Did you mean free_with?`
    )
    write_file("huge", catalog_json.replace(`"price": 40`, `"price": 90000000000000000`))
    expect run_command("huge home tv --from 2027-02")
      == refusal("the amounts are too large to add up")
  })
}

test "a household or a date that can't be right is explained" with scenarios {
  with_tool(() => {
    expect run_command("offers home tv --from 9999-01")
      == refusal("the months to show run past 9999-12")
    write_file("twins", household_json.replace("ben", "ana"))
    expect run_command("offers twins tv --from 2027-02")
      == refusal(`more than one service is called "ana"`)
    write_file("no-tv", household_json.replace(`"plan": "tv"`, `"plan": "fiber"`))
    expect run_command("offers no-tv ben --from 2027-02")
      == refusal(`"sports" requires services that the household lacks`)
  })
}

test "two lines can't make each other free" with scenarios {
  with_tool(() => {
    write_file(
      "offers",
      `{"plans": [{"id": "line", "price": 30, "free_with": [{"plans": ["line"]}]}]}`,
    )
    write_file("home", json.encode(household_on(["line", "line"])))
    expect run_command("offers home s0 --from 2027-02")
      == refusal(`the free_with of the plan "line" leads back to that plan`)
  })
}

// Drops the first of two services that cost 20.00 each. The catalog also has these entries.
fn drop_one_of_two(plan: Str = "", bundle: Str = "") -> CommandResult {
  plans = `{"id": "a", "price": 20}, {"id": "b", "price": 20}` + plan
  write_file("offers", `{"plans": [` + plans + `], "bundles": [` + bundle + `]}`)
  write_file("home", json.encode(household_on(["a", "b"])))
  run_command("offers home s0 --from 2027-02 --months 1")
}

fn any_two(needs: Str) -> Text {
  `{"id": "any-two", "discount": {"amount": 8}, "needs": ` + needs + `}`
}

test "a need that's listed twice is refused, whatever its count" with scenarios {
  needs = each(
    `[{"plans": ["a", "b"]}, {"plans": ["b", "a"]}]`,
    `[{"plans": ["a", "b"]}, {"plans": ["b", "a"], "count": 2}]`,
  )
  advice = "has two needs with the same plans; write one need with a count"
  with_tool(() => {
    expect drop_one_of_two(bundle: any_two(needs)) == refusal(`the bundle "any-two" ` + advice)
    for field in ["requires", "free_with"] {
      plan = `, {"id": "third", "price": 1, "` + field + `": ` + needs + `}`
      expect drop_one_of_two(plan) == refusal(`the plan "third" ` + advice)
    }
  })
}

test "any two is written with a count, and needs may overlap" with scenarios {
  needs = each(
    `[{"plans": ["a", "b"], "count": 2}]`,
    `[{"plans": ["a"]}, {"plans": ["a", "b"], "count": 2}]`,
  )
  with_tool(() => {
    expect drop_one_of_two(bundle: any_two(needs)).stdout.contains("\n2027-02     32.00     20.00 ")
  })
}

test "an agreement that's entered twice isn't charged twice" with scenarios {
  kind = each("gift", "commitment")
  with_tool(() => {
    write_file("offers", catalog_json.replace("tv-contract", "tablet"))
    var home = Household { services: example_account().household.services }
    twice = [
      Agreement { terms: "tablet", since: month("2027-02"), services: ["tv", "internet"] },
      Agreement { terms: "tablet", since: month("2027-02"), services: ["internet", "tv"] },
    ]

    if kind == "gift" { home.gifts = twice } else { home.commitments = twice }
    write_file("home", json.encode(home))
    expect run_command("offers home tv --from 2027-02")
      == refusal(`the ` + kind + ` "tablet" is listed twice, for the same month and services`)
  })
}

test "an id can't send control characters to the terminal" with scenarios {
  with_tool(() => {
    write_file("home", household_json.replace("ana", `\u001b[2J`))
    result = run_command("offers home tv --from 2027-02")
    expect result.exit_code == 0 and not result.stdout.bytes.has(27)

    for change in [
      "--switch \u{1b}[2J=stream",
      "--add \u{1b}[1J=stream",
      "--add \u{1b}[2J=stream",
    ] {
      changed = run_command("offers home {change} --from 2027-02")
      expect changed.exit_code == if change == "--add \u{1b}[2J=stream" { 2 } else { 0 }
      expect not (changed.stdout + changed.stderr).bytes.has(27)
    }
  })
}

// Changes one byte of a valid file, or cuts the file off there.
test "a damaged file gives a report or a refusal" (is_catalog: Bool, position: u16, new_byte: u8?)
    with scenarios {
  var contents = copy (if is_catalog { catalog_json } else { household_json }).bytes
  at = Int(position) % contents.size
  if new_byte is some(byte) { contents[at] = byte } else { contents.truncate(at) }
  with_tool(() => {
    write_file(if is_catalog { "offers" } else { "home" }, contents)
    result = run_command("offers home tv --from 2027-02")
    expect result.exit_code == if result.stdout.is_empty() { 2 } else { 0 }
  })
}
