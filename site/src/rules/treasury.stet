// The town's money, in whole crowns.

pub type Crowns = Int where it >= 0

// `taxes` and `construction` are totals since the founding. The balance is in Crowns too, so the
// town is never in debt.
pub type Treasury {
  pub readonly purse: Crowns,
  pub readonly taxes: Crowns = 0,
  pub readonly construction: Crowns = 0,
  pub readonly balance: Crowns,
}
  claim @balance == @purse + @taxes - @construction

pub fn Treasury.new(purse: Crowns) -> Treasury {
  claim result.purse == purse and result.taxes == 0 and result.construction == 0

  Treasury { purse, balance: purse }
}

pub fn Treasury.collect(edit self, amount: Crowns) {
  claim @taxes == old @taxes + amount
  claim @purse == old @purse and @construction == old @construction

  @taxes += amount
  @balance += amount
}

// Returns false, and pays nothing, if there isn't enough beyond what's `reserved`.
pub fn Treasury.spend(edit self, price: Crowns, reserved: Crowns = 0) -> Bool {
  claim result == (price + reserved <= old @balance)
  claim @construction == old @construction + (if result { price } else { 0 })
  claim @purse == old @purse and @taxes == old @taxes

  if price > @balance - reserved { return false }
  @construction += price
  @balance -= price
  true
}
