// A tour of duty: one morning after another, harder each time, until the crew mutiny.
import json { Json }
import math { pi }
import random
import ./blob { Air }
import ./breakfast { Breakfast, Order }
import ./ledger { Account, Ledger, first_morning }
import ./serving { Serving }

const most_carried = 3

// The air is as at Half and half to begin with. It ends with the breeze of Fans on full and the
// fizz of Extra fizzy.
const calmest_air = Air { breeze: 24.0, fizz: 1.0 }
const wildest_air = Air { breeze: 58.0, fizz: 2.0 }
const wildest_morning = 15

// `mornings` counts those that earned a star.
pub data TourScore { mornings: Size = 0, stars: Size = 0 } where mornings <= stars <= 3 * mornings
pub TourScore is Json

pub fn TourScore.keep_better(edit self, rival: TourScore) {
  claim never panics
  claim self == old self or self == rival
  claim @mornings == max(old @mornings, rival.mornings)
  claim if rival.mornings == old @mornings { @stars == max(old @stars, rival.stars) }

  if (rival.mornings, rival.stars) > (@mornings, @stars) { self = rival }
}

pub type Ending = mutiny | gave_up

pub type Tour {
  // This decides the juice's course on each morning.
  seed: Int,
  pub readonly ledger: Ledger,
  pub readonly score: TourScore = TourScore {},
  pub readonly carried_snips: Size = 0,
  pub readonly ending: Ending? = none,
}
  claim @carried_snips <= 3
  claim @score.mornings == @ledger.mornings - (if @ending == :mutiny { 1 } else { 0 })
  // While a tour goes on, nobody's debt piles up.
  claim if @ending != :mutiny {
    every account in @ledger.accounts { account.owed <= 9 }
  }

pub fn Tour.new(seed: Int) -> Tour {
  claim result.ledger.mornings == 0 and result.carried_snips == 0 and result.ending is none

  Tour { seed, ledger: Ledger() }
}

// The number of the morning that's to be served next.
pub fn Tour.morning(self) -> Int { @ledger.mornings + 1 }

pub fn Tour.breakfast(self) -> Breakfast {
  claim result.orders.size == @ledger.accounts.size
  claim result.owed == @ledger.accounts.map(account => account.owed)
  claim every i, account in @ledger.accounts {
    result.orders[i] == Order { member: account.member, drops: account.cup() }
  }

  claim result.snips == result.orders.size + @carried_snips
  claim result.rigging == (if (@ledger.mornings + 1) % 4 == 0 { :spinning } else { :loose })
  claim result.id is none and not result.shows_shares

  var rng = random.stream(@seed, @morning())
  Breakfast {
    id: none,
    title: "Morning {@morning()}",
    briefing: briefing(@morning(), @ledger.accounts),
    orders: @ledger.accounts.map(account => Order { member: account.member, drops: account.cup() }),
    owed: @ledger.owed(),
    snips: @ledger.accounts.size + @carried_snips,
    rigging: if @morning() % 4 == 0 { :spinning } else { :loose },
    air: air_on(@morning()),
    course: (if rng.chance(0.5) { pi } else { 0.0 }) + rng.float() - 0.5,
  }
}

fn briefing(morning: Int, crew: [Account]) -> Text {
  if morning == 1 {
    return "The crew remember every drop, and there are no second tries."
  }

  if crew.first_where(account => first_morning(account.member) == morning) is some(newcomer) {
    return "{newcomer.member.label} joins the crew, with a ration of {newcomer.cup()} drops."
  }

  "Each cup makes up for what's owed or ahead. A morning with no star is a mutiny."
}

fn air_on(morning: Int) -> Air {
  risen = F64(min(morning, wildest_morning) - 1) / F64(wildest_morning - 1)
  Air {
    breeze: calmest_air.breeze + (wildest_air.breeze - calmest_air.breeze) * risen,
    fizz: calmest_air.fizz + (wildest_air.fizz - calmest_air.fizz) * risen,
  }
}

// Ends the morning, whose cups were filled as in `serving`.
pub fn Tour.record(edit self, serving: Serving, snips_left: Size) {
  require @ending is none
  require serving.drinks.map(drink => drink.wanted)
    == @ledger.accounts.map(account => Size(account.cup()))
  spec stars = serving.stars()
  claim @ledger.mornings == old @ledger.mornings + 1
  claim every i, drink in serving.drinks {
    @ledger.accounts[i].drunk == (old @ledger.accounts)[i].drunk + drink.got
  }

  claim if stars == 0 { @ending == :mutiny } else { @ending is none }
  claim @score.stars == old @score.stars + stars
  claim @carried_snips == min(snips_left + (if stars == 3 { 1 } else { 0 }), 3)

  earned = serving.stars()
  @ledger.record(serving.drinks)
  @carried_snips = min(snips_left + (if earned == 3 { 1 } else { 0 }), most_carried)
  if earned == 0 {
    @ending = :mutiny
  } else {
    @score = TourScore { mornings: @score.mornings + 1, stars: @score.stars + earned }
  }
}

pub fn Tour.give_up(edit self) {
  claim @ending == (old @ending else :gave_up)
  claim @ledger == old @ledger and @score == old @score

  if @ending is none { @ending = :gave_up }
}
