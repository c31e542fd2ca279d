// Lemmas that limit a tenant's part of a key.

part of key

// A key gives a tenant no more than there is, and nothing unless it names the tenant.
pub proof fn part_is_limited(key: Key, tenant: TenantId, amount: Int) {
  claim is_up_to(key.part(tenant, amount), if key.names(tenant) { amount } else { 0 })
  claim if key is :split(branches) {
    is_up_to(
      key.part(tenant, amount) * branches.sum(branch => branch.weight),
      amount * weight_naming(branches, tenant),
    )
  }

  if key is :split(branches) {
    whole = branches.sum(branch => branch.weight)
    prove every branch in branches {
      part = fraction(amount, branch.weight, whole)
      is_up_to(branch.key.part(tenant, part), if branch.key.names(tenant) { part } else { 0 })
    } by {
      part_is_limited(branch.key, tenant, fraction(amount, branch.weight, whole))
    }

    parts_are_limited(branches, Ask { tenant, amount, whole })
    prove 0 <= weight_naming(branches, tenant) <= whole
    prove key.names(tenant) or weight_naming(branches, tenant) == 0
  }
}

proof fn parts_are_limited(branches: [Branch], ask: Ask) {
  require ask.whole >= 0
  require every branch in branches {
    part = fraction(ask.amount, branch.weight, ask.whole)
    is_up_to(branch.key.part(ask.tenant, part), if branch.key.names(ask.tenant) { part } else { 0 })
  }

  claim is_up_to(
    part_of(branches, ask) * ask.whole,
    ask.amount * weight_naming(branches, ask.tenant),
  )

  if branches.last() is some(last) {
    rest = branches[..branches.size - 1]
    parts_are_limited(rest, ask)
  }
}
