// The levels. Each breakfast says who wants how much, and what there is to cut it with.
import random
import ./blob { Air, Blob, Drops, cabin_height, cabin_width }
import ./cabin { Cabin }
import ./geometry { heading, point }
import ./serving { fits_cups }
import ./thread { Loop, Rigging }
import ./wobble { Wobble }

pub table Member | label: Str {
  imani          | "Imani"
  kenji          | "Kenji"
  sofia          | "Sofia"
  lars           | "Lars"
  priya          | "Priya"
  comet          | "Comet"
}

pub data Order { member: Member, drops: Drops }

pub data Breakfast {
  // The best score is saved under this, so it must never change. Only those on the menu have one.
  id: Text?,
  title: Text,
  briefing: Text,
  orders: List<Order>,
  // On a tour, this has what's owed with each order, which is negative for someone who is ahead.
  owed: List<Int>? = none,
  snips: Size,
  rigging: Rigging = :loose,
  air: Air = Air { breeze: 32.0 },
  // The angle at which the juice sets off.
  course: F64 = 0.0,
  shows_shares: Bool = false,
} where not orders.is_empty() and fits_cups(owed, orders.size)

pub fn Breakfast.cups(self) -> List<Size> {
  claim result.size == @orders.size
  claim every i, order in @orders { result[i] == order.drops }

  @orders.map(order => Size(order.drops))
}

// The juice starts on a course for the loop, which is in the middle of the cabin.
pub fn Breakfast.set_out(self) -> Cabin {
  // There's exactly enough for everyone.
  claim result.total_drops == @cups().sum() and result.snips_left == @snips
  claim result.blobs.size == 1

  middle = point(cabin_width / 2.0, cabin_height / 2.0)
  juice = Blob {
    drops: Drops(@cups().sum()),
    center: middle - heading(@course) * 190.0,
    velocity: heading(@course) * @air.breeze,
    wobble: Wobble(@orders[0].drops, @air.fizz),
  }

  Cabin(juice, Loop(@rigging, middle), @snips, @air)
}

fn orders(wishes: [(Member, Drops)]) -> List<Order> {
  wishes.map(((member, drops)) => Order { member, drops })
}

pub const menu: List<Breakfast> = [
  Breakfast {
    id: "halves",
    title: "Half and half",
    briefing: "Someone left the cap off. Snap the loop shut when there's as much on one side as on the other.",
    orders: orders([(:imani, 60), (:kenji, 60)]),
    snips: 2,
    rigging: :clipped,
    air: Air { breeze: 24.0 },
    shows_shares: true,
  },
  Breakfast {
    id: "thirds",
    title: "By eye",
    briefing: "The meter has broken. Lars is back from a spacewalk, and wants twice as much as Sofia.",
    orders: orders([(:sofia, 40), (:lars, 80)]),
    snips: 2,
    rigging: :clipped,
    air: Air { breeze: 28.0, fizz: 1.2 },
  },
  Breakfast {
    id: "unclipped",
    title: "Unclipped",
    briefing: "The loop has come off its clips, so you can lead it to the juice. Don't let the pieces meet.",
    orders: orders([(:imani, 40), (:priya, 40), (:kenji, 40)]),
    snips: 3,
    course: 0.25,
  },
  Breakfast {
    id: "cat",
    title: "A sip for the cat",
    briefing: "Comet only likes to lick it. Small pieces fly off fast, and shiver as they go.",
    orders: orders([(:lars, 66), (:comet, 12), (:sofia, 42)]),
    snips: 3,
    course: 3.5,
  },
  Breakfast {
    id: "tumble",
    title: "Tumble dry",
    briefing: "Kenji gave the loop a flick, and nothing up here ever stops turning.",
    orders: orders([(:kenji, 30), (:imani, 30), (:priya, 30), (:lars, 30)]),
    snips: 4,
    rigging: :spinning,
    course: -0.4,
  },
  Breakfast {
    id: "fizzy",
    title: "Extra fizzy",
    briefing: "This batch went through the soda machine. Wait for the lobes to swing your way.",
    orders: orders([(:priya, 20), (:sofia, 50), (:imani, 35), (:kenji, 25)]),
    snips: 4,
    air: Air { breeze: 36.0, fizz: 2.0 },
    course: 2.8,
  },
  Breakfast {
    id: "fans",
    title: "Fans on full",
    briefing: "The toast burned, so the air is racing. There's no snip to spare.",
    orders: orders([(:lars, 48), (:comet, 14), (:imani, 34), (:sofia, 24)]),
    snips: 3,
    air: Air { breeze: 58.0, fizz: 1.2 },
    course: 0.5,
  },
  Breakfast {
    id: "everyone",
    title: "Full house",
    briefing: "Everyone is awake at once. Think about where each piece will drift before you cut it.",
    orders: orders([
      (:imani, 30), (:kenji, 20), (:sofia, 20), (:comet, 10), (:lars, 40), (:priya, 20),
    ]),
    snips: 7,
    air: Air { breeze: 26.0, fizz: 1.3 },
    course: -0.3,
  },
]

// A breakfast for three to five of the crew, drawn from the seed.
pub fn mystery(seed: Int) -> Breakfast {
  claim result.id is none and result.rigging != :clipped

  // There's a snip to spare, beyond those that it takes to make a portion for everyone.
  claim result.snips >= result.orders.size

  var rng = random.new(seed)
  diners = rng.sample(Member.all, 3 + rng.below(3))
  usual_cup = 120 / diners.size
  Breakfast {
    id: none,
    title: "Mystery order",
    briefing: "A different crew and different cups every time.",
    orders: diners.map(member => Order {
      member,
      drops: Drops(usual_cup * 3 / 5 + rng.below(usual_cup * 4 / 5)),
    }),
    snips: diners.size,
    rigging: if rng.chance(0.3) { :spinning } else { :loose },
    air: Air { breeze: 26.0 + 16.0 * rng.float(), fizz: 1.0 + 0.7 * rng.float() },
    course: rng.float() - 0.5,
  }
}
