// An allocation key says who pays for an expense, and in what proportions. Each way of sharing a
// cost only builds keys, and this module does all of the dividing.

part proofs/key

pub type TenantId = distinct Int
pub type Weight = Int where it >= 0

// Why the landlord pays for something before any lease is looked at.
pub type Reason = vacant | unused | rounding
pub type Payer = tenant(TenantId) | landlord(Reason)

// A key is a tree, as a cost may go from a plant to its zones, and from each zone to its shops.
pub type Key = payer(Payer) | split(List<Branch>)
pub data Branch { weight: Weight, key: Key }

// The amount is in the same units as the one that was divided.
pub data Portion { payer: Payer, amount: Int }

// Adds up each payer's time or use in a unit, so it has one branch however its records are cut.
pub data Tally { weights: Map<Payer, Weight> = Map() }

pub spec fn Tally.total(self) -> Int { @weights.values().sum() }

pub spec fn Tally.of(self, tenant: TenantId) -> Int { @weights.get(:tenant(tenant)) else 0 }

pub fn Tally.add(edit self, payer: Payer, weight: Weight) {
  claim @total() == (old self).total() + weight
  claim every tenant: TenantId {
    @of(tenant) == (old self).of(tenant) + if payer == :tenant(tenant) { weight } else { 0 }
  }

  @weights.get_or_insert(payer, 0) += weight
}

// Returns a branch for each payer, with its weight multiplied by `factor`.
pub fn Tally.branches(self, factor: Weight) -> List<Branch> {
  claim result.sum(branch => branch.weight) == factor * @total()
  claim every ask: Ask {
    part_of(result, ask) == fraction(ask.amount, factor * @of(ask.tenant), ask.whole)
  }

  var branches = List<Branch>()
  for payer, weight in @weights {
    invariant branches.sum(branch => branch.weight)
      == factor * @weights.values()[..@weights.size - _rest.size()].sum()
    invariant every ask: Ask {
      part_of(branches, ask)
        == if _rest.has(:tenant(ask.tenant)) {
          0
        } else {
          fraction(ask.amount, factor * @of(ask.tenant), ask.whole)
        }
    }

    branches.push(Branch { weight: factor * weight, key: :payer(payer) })
  }

  branches
}

pub spec fn Key.names(self, tenant: TenantId) -> Bool {
  match self {
    :payer(payer) => payer == :tenant(tenant)
    :split(branches) => any branch in branches { branch.key.names(tenant) }
  }
}

// Returns `weight / whole` of an amount, rounded toward zero.
pub spec fn fraction(amount: Int, weight: Int, whole: Int) -> Int {
  opaque

  claim if amount == 0 or weight == 0 or whole == 0 { result == 0 }

  if whole == 0 { 0 } else { amount * weight / whole }
}

// Returns how much of an amount the key gives to one tenant.
pub spec fn Key.part(self, tenant: TenantId, amount: Int) -> Int {
  claim if amount == 0 { result == 0 }

  match self {
    :payer(payer) => if payer == :tenant(tenant) { amount } else { 0 }
    :split(branches) => {
      whole = branches.sum(branch => branch.weight)
      branches.sum(branch => branch.key.part(tenant, fraction(amount, branch.weight, whole)))
    }
  }
}

// A question about one tenant's part, for a claim to range over. Its numbers have no limit.
pub spec data Ask { tenant: TenantId, amount: Int, whole: Int }

// Returns the tenant's part of some branches, if they're among others that weigh `whole` in all.
pub spec fn part_of(branches: [Branch], ask: Ask) -> Int {
  branches.sum(
    branch => branch.key.part(ask.tenant, fraction(ask.amount, branch.weight, ask.whole))
  )
}

pub spec fn total_for(portions: [Portion], tenant: TenantId) -> Int {
  portions.sum(portion => if portion.payer == :tenant(tenant) { portion.amount } else { 0 })
}

// Divides an amount among the key's payers. A payer may have several portions.
pub fn Key.divide(self, amount: Int) -> List<Portion> {
  claim result.sum(portion => portion.amount) == amount
  claim every tenant: TenantId { total_for(result, tenant) == @part(tenant, amount) }

  match self {
    :payer(payer) => [Portion { payer, amount }]
    :split(branches) => divide_among(branches, amount)
  }
}

fn divide_among(branches: [Branch], amount: Int) -> List<Portion> {
  claim result.sum(portion => portion.amount) == amount
  claim every tenant: TenantId {
    total_for(result, tenant)
      == part_of(branches, Ask { tenant, amount, whole: branches.sum(branch => branch.weight) })
  }

  whole = branches.sum(branch => i128(branch.weight))
  if whole == 0 { return [Portion { payer: :landlord(:unused), amount }] }

  var portions = List<Portion>(), left = amount
  for at, branch in branches {
    invariant every tenant: TenantId {
      total_for(portions, tenant) == part_of(branches[..at], Ask { tenant, amount, whole })
    }

    part = pro_rata(amount, branch.weight, whole)
    portions.append(branch.key.divide(part))
    left -= part
  }

  portions.push(Portion { payer: :landlord(:rounding), amount: left })
  portions
}

// Divides an amount by the weighted average of many keys. It keeps only a total for each payer, and
// each key divides the whole amount, so neither memory nor what's lost to rounding grows with them.
pub type Blend {
  pub readonly amount: Int,
  pub readonly weight: Weight = 0,
  totals: Map<Payer, i128> = Map(),
}

pub spec fn Blend.of(self, tenant: TenantId) -> Int { @totals.get(:tenant(tenant)) else 0 }

pub fn Blend.new(amount: Int) -> Blend {
  claim result.amount == amount and result.weight == 0
  claim every tenant: TenantId { result.of(tenant) == 0 }

  Blend { amount }
}

pub fn Blend.add(edit self, key: Key, weight: Weight) {
  claim @amount == old @amount and @weight == old @weight + weight
  claim every tenant: TenantId {
    @of(tenant) == (old self).of(tenant) + weight * key.part(tenant, @amount)
  }

  portions = key.divide(@amount)
  for at, portion in portions {
    invariant every tenant: TenantId {
      @of(tenant) == (old self).of(tenant) + weight * total_for(portions[..at], tenant)
    }

    @totals.get_or_insert(portion.payer, 0) += i128(portion.amount) * weight
  }

  @weight += weight
}

pub fn Blend.portions(self) -> List<Portion> {
  require @weight > 0
  claim result.sum(portion => portion.amount) == @amount
  claim every tenant: TenantId { total_for(result, tenant) == @of(tenant) / @weight }

  var portions = List<Portion>(), left = @amount
  for payer, total in @totals {
    invariant every tenant: TenantId {
      total_for(portions, tenant)
        == if _rest.has(:tenant(tenant)) { 0 } else { @of(tenant) / @weight }
    }

    amount = Int(total / @weight)
    portions.push(Portion { payer, amount })
    left -= amount
  }

  portions.push(Portion { payer: :landlord(:rounding), amount: left })
  portions
}

// Returns `weight / whole` of an amount. It rounds toward zero, so that a credit exactly undoes a
// charge of the same size.
pub fn pro_rata(amount: Int, weight: Weight, whole: i128) -> Int {
  require weight <= whole, whole > 0
  claim result == fraction(amount, weight, whole)
  claim if amount >= 0 { 0 <= result <= amount } else { amount <= result <= 0 }
  claim if amount >= 0 { result * whole <= amount * weight < (result + 1) * whole }
  claim if amount < 0 { (result - 1) * whole < amount * weight <= result * whole }

  Int(i128(amount) * weight / whole)
}

// Whether an amount is between 0 and a limit, which for a credit is negative.
pub spec fn is_up_to(amount: Int, limit: Int) -> Bool {
  if limit >= 0 { 0 <= amount <= limit } else { limit <= amount <= 0 }
}

pub spec fn weight_naming(branches: [Branch], tenant: TenantId) -> Int {
  branches.sum(branch => if branch.key.names(tenant) { branch.weight } else { 0 })
}
