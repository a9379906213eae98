// Remembers what the ordering tool has answered, so that no subgroup is priced twice.

import ./problem { Problem }
import ./tipping { TipRate }

pub type Cents = Int where it >= 0

// Subgroups and their prices. A subgroup is a list with an item for each diner, which is true if
// they're in it.
pub type Menu = Map<List<Bool>, Cents>

// The tip is added as each answer comes in, so shares and breakaways only ever see tipped prices.
pub type Book { pub readonly rate: TipRate, pub readonly prices: Menu } where rate.is_valid()

pub fn Book.new(rate: TipRate) -> Book {
  proved require rate.is_valid()

  Book { rate, prices: Map() }
}

// Returns a subgroup's tipped price, and only asks `price` for it the first time.
pub fn Book.look_up(edit self, group: [Bool], price: fn([Bool]) -> Int) -> Cents fails Problem {
  if @prices.get(group) is some(known) { return known }

  answer = Cents.of(ask(group, price)) else fail :unpriced
  cents = @rate.add_to(answer) else fail :too_large
  @prices[group] = cents
  cents
}

// True if the menu has the tipped price of every subgroup that the ordering tool was asked about.
pub spec fn has_every_answer(menu: Menu, rate: TipRate) -> Bool {
  every ask(group, _) returned answer {
    menu.get(group) is some(cents) and cents == rate.tipped(answer)
  }
}

// True if the ordering tool was asked about the subgroup, and its answer comes to `cents` with a
// tip.
pub spec fn was_priced_at(group: [Bool], cents: Int, rate: TipRate) -> Bool {
  any ask(asked, _) returned answer { asked == group and cents == rate.tipped(answer) }
}

// True if the book has every answer that the ordering tool has given, with its tip, and nothing
// else, with an entry for each question. So none has been refused.
pub spec fn Book.is_up_to_date(self) -> Bool {
  has_every_answer(@prices, @rate)
    and not was_refused()
    and (every group, cents in @prices { was_priced_at(group, cents, @rate) })
    and @prices.size == ask.calls.size
}

// True if each subgroup in the book has an item for each diner.
pub spec fn Book.is_for(self, diners: Int) -> Bool {
  every group, _ in @prices { group.size == diners }
}

// True if the group has some of the diners, but not all of them.
pub spec fn is_subgroup(group: [Bool], diners: Int) -> Bool {
  group.size == diners and group.has(true) and group.has(false)
}

pub spec fn was_refused() -> Bool {
  any ask returned cents { cents < 0 }
}

// True if one of the ordering tool's answers doesn't fit in an Int once it has its tip.
pub spec fn was_too_large(rate: TipRate) -> Bool {
  any ask returned answer { rate.tipped(answer) > Int.max_value() }
}

// A claim can't name a callback's calls, so every call of `price` has to go through here.
// proved.stet shows that they all do, and that this makes just one.
fn ask(group: [Bool], price: fn([Bool]) -> Int) -> Int {
  claim result == price(group)

  price(group)
}
