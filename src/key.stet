// An allocation key says who pays for an expense, and in what proportions. Each way of sharing a
// cost only builds a key, and this module does all of the dividing.

pub type TenantId = distinct Int
pub type Weight = Int where it >= 0

// Why the landlord pays for something before any lease is looked at.
pub type Reason = vacant | unused | rounding
pub type Payer = tenant(TenantId) | landlord(Reason)

// A key is a tree, as a cost may go from a plant to its zones, and from each zone to its shops.
pub type Key = payer(Payer) | split(List<Branch>)
pub data Branch { weight: Weight, key: Key }

pub data Portion { payer: Payer, yen: Int }

// Divides an amount among the key's payers. A payer may have several portions.
pub fn Key.divide(self, yen: Int) -> List<Portion> {
  claim result.sum(portion => portion.yen) == yen

  match self {
    :payer(payer) => [Portion { payer, yen }]
    :split(branches) => divide_among(branches, yen)
  }
}

fn divide_among(branches: [Branch], yen: Int) -> List<Portion> {
  claim result.sum(portion => portion.yen) == yen

  whole = branches.sum(branch => i128(branch.weight))
  if whole == 0 { return [Portion { payer: :landlord(:unused), yen }] }

  var portions = List<Portion>(), left = yen
  for branch in branches {
    part = pro_rata(yen, branch.weight, whole)
    portions.append(branch.key.divide(part))
    left -= part
  }

  portions.push(Portion { payer: :landlord(:rounding), yen: left })
  portions
}

// Returns `weight / whole` of an amount. It rounds toward zero, so that a credit exactly undoes a
// charge of the same size.
pub fn pro_rata(yen: Int, weight: Weight, whole: i128) -> Int {
  require weight <= whole, whole > 0
  claim if yen >= 0 { 0 <= result <= yen } else { yen <= result <= 0 }
  claim if yen >= 0 { result * whole <= yen * weight < (result + 1) * whole }
  claim if yen < 0 { (result - 1) * whole < yen * weight <= result * whole }

  Int(i128(yen) * weight / whole)
}
