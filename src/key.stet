// An allocation key says who pays for an expense, and in what proportions. Each way of sharing a
// cost only builds a key, and this module does all of the dividing.

pub type TenantId = distinct Int
pub type Weight = Int where it >= 0

// Why the landlord pays for something before any lease is looked at.
pub type Reason = vacant | unused | rounding
pub type Payer = tenant(TenantId) | landlord(Reason)

// A key is a tree, as a cost may go from a plant to its zones, and from each zone to its shops.
pub type Key = payer(Payer) | split(List<Branch>)
pub data Branch { weight: Weight, key: Key }

// The amount is in the same units as the one that was divided.
pub data Portion { payer: Payer, amount: Int }

// Adds up each payer's time in one unit, so that it has one branch however its records are cut.
pub data Tally { weights: Map<Payer, Weight> = Map() }

pub fn Tally.add(edit self, payer: Payer, weight: Weight) {
  @weights.get_or_insert(payer, 0) += weight
}

// Returns a branch for each payer, with its weight multiplied by `factor`.
pub fn Tally.branches(self, factor: Weight) -> List<Branch> {
  @weights.map((payer, weight) => Branch { weight: factor * weight, key: :payer(payer) })
}

pub spec fn Key.names(self, tenant: TenantId) -> Bool {
  match self {
    :payer(payer) => payer == :tenant(tenant)
    :split(branches) => any branch in branches { branch.key.names(tenant) }
  }
}

// Divides an amount among the key's payers. A payer may have several portions.
pub fn Key.divide(self, amount: Int) -> List<Portion> {
  claim result.sum(portion => portion.amount) == amount
  claim every portion in result {
    if portion.payer is :tenant(tenant) { @names(tenant) }
  }

  match self {
    :payer(payer) => [Portion { payer, amount }]
    :split(branches) => divide_among(branches, amount)
  }
}

fn divide_among(branches: [Branch], amount: Int) -> List<Portion> {
  claim result.sum(portion => portion.amount) == amount
  claim every portion in result {
    if portion.payer is :tenant(tenant) {
      any branch in branches { branch.key.names(tenant) }
    }
  }

  whole = branches.sum(branch => i128(branch.weight))
  if whole == 0 { return [Portion { payer: :landlord(:unused), amount }] }

  var portions = List<Portion>(), left = amount
  for branch in branches {
    part = pro_rata(amount, branch.weight, whole)
    portions.append(branch.key.divide(part))
    left -= part
  }

  portions.push(Portion { payer: :landlord(:rounding), amount: left })
  portions
}

// Returns `weight / whole` of an amount. It rounds toward zero, so that a credit exactly undoes a
// charge of the same size.
pub fn pro_rata(amount: Int, weight: Weight, whole: i128) -> Int {
  require weight <= whole, whole > 0
  claim if amount >= 0 { 0 <= result <= amount } else { amount <= result <= 0 }
  claim if amount >= 0 { result * whole <= amount * weight < (result + 1) * whole }
  claim if amount < 0 { (result - 1) * whole < amount * weight <= result * whole }

  Int(i128(amount) * weight / whole)
}
