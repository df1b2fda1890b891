// Checks that each id means one thing, and that each one that's named exists.
part of catalog

// A mistake in an id, which would otherwise drop a discount or a charge without a word.
pub type BadId = repeated(Kind, Text) | unknown(Kind, Text)
pub type Kind = plan | bundle | commitment | gift | service

pub BadId is Shown {
  fn text(self) -> Text {
    match self {
      :repeated(kind, id) => "more than one {kind.name} is called {json.quote(id)}"
      :unknown(kind, id) => "there's no {kind.name} called {json.quote(id)}"
    }
  }
}

pub spec fn are_distinct_ids(ids: [Text]) -> Bool {
  every i in 0..ids.size {
    every j in 0..i { ids[i] != ids[j] }
  }
}

// An id means just one entry of its list.
internal spec fn Catalog.has_distinct_ids(self) -> Bool {
  are_distinct_ids(@plans.map(plan => plan.id))
    and are_distinct_ids(@bundles.map(bundle => bundle.id))
    and are_distinct_ids(@commitments.map(commitment => commitment.id))
    and are_distinct_ids(@gifts.map(gift => gift.id))
}

pub fn distinct_ids(kind: Kind, ids: [Text]) -> Set<Text> {
  claim if succeeds { are_distinct_ids(ids) }

  var seen = Set<Text>()
  for id in ids {
    if not seen.add(id) { fail BadId.repeated(kind, id) }
  }

  seen
}

pub fn check_known(kind: Kind, ids: [Text], known: Set<Text>) {
  if ids.first_where(id => not known.has(id)) is some(id) { fail BadId.unknown(kind, id) }
}

// Fails if an id is repeated, or if a condition names something that isn't in the catalog.
internal fn Catalog.check_ids(self) {
  claim if succeeds { @has_distinct_ids() }

  plans = distinct_ids(:plan, @plans.map(plan => plan.id))
  bundles = distinct_ids(:bundle, @bundles.map(bundle => bundle.id))
  _ = distinct_ids(:commitment, @commitments.map(commitment => commitment.id))
  _ = distinct_ids(:gift, @gifts.map(gift => gift.id))

  for condition in @conditions() {
    for need in condition.needs { check_known(:plan, need.plans, plans) }
    check_known(:bundle, condition.excludes, bundles)
  }

  for commitment in @commitments { check_known(:plan, commitment.allows, plans) }
  for gift in @gifts { check_known(:plan, gift.allows, plans) }
}
