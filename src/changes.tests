import ./catalog { BadId }
import ./testing/helpers { asking, example_account, month }

fn wanted(drop: Str = "", switch: Str = "", add: Str = "") -> List<Text> {
  services = asking(drop, switch, add).in_order().apply(example_account(), month("2027-02"))
  services.map(each => "{each.id} {each.plan} {each.since}")
}

test "a switched service keeps its place and its start, and added ones follow by id" {
  expect wanted("sports replays movies backup ben", "ana=mobile-basic", "zoe=mobile-max dan=tv")
    == [
      "internet fiber 2026-05",
      "tv tv 2026-05",
      "ana mobile-basic 2025-09",
      "cleo mobile-basic 2026-08",
      "dan tv 2027-02",
      "zoe mobile-max 2027-02",
    ]
}

test "a change that's named twice counts once" {
  expect wanted("tv ben tv", "ana=tv cleo=tv ana=tv", "dan=tv al=tv dan=tv")
    == wanted("ben tv", "cleo=tv ana=tv", "al=tv dan=tv")
}

test "an unknown service or plan is refused" {
  expect wanted(drop: "radio") fails BadId.unknown(:service, "radio")
  expect wanted(switch: "radio=tv") fails BadId.unknown(:service, "radio")
  expect wanted(switch: "tv=cable") fails BadId.unknown(:plan, "cable")
  expect wanted(add: "shows=cable") fails BadId.unknown(:plan, "cable")
  expect wanted(drop: "dan", add: "dan=tv") fails BadId.unknown(:service, "dan")
  expect wanted(switch: "dan=tv", add: "dan=tv") fails BadId.unknown(:service, "dan")
}

test "changes that do nothing, or contradict each other, are refused" {
  expect wanted() fails BadChange.no_change
  expect wanted(switch: "tv=tv") fails BadChange.same_plan("tv", "tv")
  expect wanted(drop: "tv", switch: "tv=fiber") fails BadChange.dropped_and_switched("tv")
  expect wanted(switch: "tv=fiber tv=mobile-max") fails BadChange.two_plans("tv")
  expect wanted(add: "dan=fiber dan=tv") fails BadChange.two_plans("dan")
  expect wanted(drop: each("", "tv"), add: "tv=fiber") fails BadChange.id_taken("tv")
}

test "the same mistake is named in any order" {
  expect wanted(switch: each("tv=tv ana=mobile-max", "ana=mobile-max tv=tv")) fails :same_plan(
    "ana",
    _,
  )
  expect wanted(add: each("x=dsl y=cable", "y=cable x=dsl")) fails :unknown(:plan, "dsl")
}
