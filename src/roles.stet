// Each account has one role, which is saved as its rank. An export that takes `Staff` in place of
// `User` is only for owners.

pub table Role | rank: Int | title: Str {
  apprentice   | 0         | "Apprentice"
  stylist      | 1         | "Stylist"
  owner        | 5         | "Owner"
}

pub fn with_rank(rank: Int) -> Role {
  if rank >= Role.owner.rank { return :owner }
  if rank >= Role.stylist.rank { :stylist } else { :apprentice }
}
