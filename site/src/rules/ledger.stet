// Who is on a tour, and how what they've drunk compares with their rations.
import ./blob { Drops }
import ./breakfast { Member }
import ./serving { Drink }

const smallest_cup = 5

table ration(member: Member) -> Int {
  :imani => 30
  :kenji => 24
  :sofia => 36
  :lars  => 32
  :priya => 18
  :comet => 10
}

pub table first_morning(member: Member) -> Int {
  :imani or :kenji or :sofia => 1
  :lars                      => 3
  :priya                     => 6
  :comet                     => 9
}

// All that an astronaut is due for a tour's first `mornings`.
pub fn rations(member: Member, mornings: Size) -> Int {
  claim result == match member {
    :imani => 30 * mornings
    :kenji => 24 * mornings
    :sofia => 36 * mornings
    :lars => 32 * max(mornings - 2, 0)
    :priya => 18 * max(mornings - 5, 0)
    :comet => 10 * max(mornings - 8, 0)
  }

  ration(member) * max(mornings + 1 - first_morning(member), 0)
}

// `owed` is negative for someone who is ahead.
pub data Account { member: Member, drunk: Int = 0, owed: Int = 0 }

pub fn Account.cup(self) -> Drops {
  claim result == max(ration(@member) + @owed, 5)

  Drops(max(ration(@member) + @owed, smallest_cup))
}

pub type Ledger { pub readonly mornings: Size, pub readonly accounts: List<Account> }
  claim every account in @accounts {
    account.drunk + account.owed == rations(account.member, @mornings)
  }
  // There's an account for just those who are aboard on the coming morning, in the crew's order.
  claim @accounts.size <= Member.all.size
  claim every i, member in Member.all {
    if first_morning(member) <= @mornings + 1 {
      i < @accounts.size and @accounts[i].member == member
    } else {
      i >= @accounts.size
    }
  }

pub fn Ledger.new() -> Ledger {
  claim result.mornings == 0 and every account in result.accounts { account.drunk == 0 }

  Ledger { mornings: 0, accounts: Member.all[..3].map(member => Account { member }) }
}

pub fn Ledger.owed(self) -> List<Int> { @accounts.map(account => account.owed) }

// Enters a morning's drinks, which are in the order of the accounts.
pub fn Ledger.record(edit self, drinks: [Drink]) {
  require drinks.size == @accounts.size
  claim @mornings == old @mornings + 1
  claim @accounts.size >= drinks.size
  claim every i, account in @accounts {
    account.drunk == (if i < drinks.size { (old @accounts)[i].drunk + drinks[i].got } else { 0 })
  }

  for i, edit account in @accounts {
    account.drunk += drinks[i].got
    account.owed += ration(account.member) - drinks[i].got
  }

  @mornings += 1
  if Member.all.get(@accounts.size) is some(member) and first_morning(member) == @mornings + 1 {
    @accounts.push(Account { member })
  }
}
