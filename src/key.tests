fn to_tenants(weights: [Weight]) -> Key {
  :split(List.filled_by(weights.size, i => Branch {
    weight: weights[i],
    key: :payer(:tenant(TenantId(i))),
  }))
}

fn paid_by(portions: [Portion], payer: Payer) -> Int {
  portions.filter(portion => portion.payer == payer).sum(portion => portion.amount)
}

test "shares are rounded down, and the landlord pays what's left" {
  portions = to_tenants([1, 1, 1]).divide(101)
  expect paid_by(portions, :tenant(TenantId(each(0..3)))) == 33
  expect paid_by(portions, :landlord(:rounding)) == 2
}

test "a branch's part is divided again by its own key" {
  key = Key.split([
    Branch { weight: 3, key: to_tenants([2, 1]) },
    Branch { weight: 1, key: :payer(:landlord(:vacant)) },
  ])

  portions = key.divide(1200)
  expect paid_by(portions, :tenant(0)) == 600 and paid_by(portions, :tenant(1)) == 300
  expect paid_by(portions, :landlord(:vacant)) == 300
}

test "a cost that has no weights falls on the landlord" {
  expect paid_by(to_tenants([0, 0]).divide(70), :landlord(:unused)) == 70
  expect paid_by(to_tenants([]).divide(70), :landlord(:unused)) == 70
}

test "the largest amounts and weights don't overflow" {
  most = Int.max_value()
  expect paid_by(to_tenants([most, most]).divide(most), :tenant(1)) == most / 2
}

test "a credit undoes a charge" (weights: List<Weight>, yen: u32) {
  key = to_tenants(weights)
  expect key.divide(-Int(yen)) == key.divide(yen).map(p => Portion { ..p, amount: -p.amount })
}

test "a blend gives each payer the weighted average of what its keys do" {
  sign = each(1, -1)
  var blend = Blend(sign * 1000)
  blend.add(to_tenants([1, 1]), 1)
  blend.add(to_tenants([1, 3]), 4)
  blend.add(to_tenants([]), 2)

  portions = blend.portions()
  expect paid_by(portions, :tenant(0)) == sign * 214 and paid_by(portions, :tenant(1)) == sign * 500
  expect paid_by(portions, :landlord(:unused)) == sign * 285
  expect paid_by(portions, :landlord(:rounding)) == sign
}
