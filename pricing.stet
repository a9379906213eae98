// Remembers what the ordering tool has answered, so that no subgroup is priced twice.

import ./alike
import ./problem { Problem }
import ./tipping { TipRate }

pub type Cents = Int where it >= 0

// Subgroups and their prices. A subgroup is a list with an item for each diner, which is true if
// they're in it.
pub type Menu = Map<List<Bool>, Cents>

// The tip is added as each answer comes in, so shares and breakaways only ever see tipped prices.
pub type Book { pub readonly rate: TipRate, pub readonly prices: Menu } where rate.is_valid()

pub fn Book.new(rate: TipRate) -> Book {
  proved require rate.is_valid()

  Book { rate, prices: Map() }
}

// Returns a subgroup's tipped price, and only asks `price` for it the first time.
pub fn Book.look_up(edit self, group: [Bool], price: fn([Bool]) -> Int) -> Cents fails Problem {
  if @prices.get(group) is some(known) { return known }

  answer = Cents.of(ask(group, price)) else fail :unpriced
  cents = @rate.add_to(answer) else fail :too_large
  @prices[group] = cents
  cents
}

// Each function that loops over questions to the ordering tool claims the next three things.
// They're about that function's own questions, and the book as it was given to it.

// True if the group can be the next question. It's new, it's the first subgroup with its mix, and
// every answer so far could be used.
pub spec fn Book.may_ask(self, group: [Bool], kinds: [Int]) -> Bool {
  not @prices.has(group)
    and ask(group) never called
    and is_subgroup(group, kinds.size)
    and group == alike.first_like(kinds, group)
    and not was_refused()
    and not was_too_large(@rate)
}

// True if the book is the earlier one with an entry for each question, which has the answer with
// its tip. So none has been refused.
pub spec fn Book.is_update_of(self, earlier: Book, diners: Int) -> Bool {
  @rate == earlier.rate
    and @is_for(diners)
    and has_every_answer(@prices, @rate)
    and not was_refused()
    and is_part_of(earlier.prices, @prices)
    and (every group, cents in @prices {
      earlier.prices.has(group) or was_priced_at(group, cents, @rate)
    })
    and @prices.size == earlier.prices.size + ask.calls.size
}

// True if the problem is that an answer couldn't be used, and it says why.
pub spec fn was_stopped_by(problem: Problem, rate: TipRate) -> Bool {
  (problem is :unpriced | :too_large)
    and (problem is :unpriced) == was_refused()
    and (problem is :too_large) == was_too_large(rate)
}

// True if each of the smaller menu's subgroups has the same price in the larger one.
pub spec fn is_part_of(smaller: Menu, larger: Menu) -> Bool {
  every group, cents in smaller { larger.get(group) == cents }
}

// True if the menu has the tipped price of every subgroup that the ordering tool was asked about.
pub spec fn has_every_answer(menu: Menu, rate: TipRate) -> Bool {
  every ask(group, _) returned answer {
    menu.get(group) is some(cents) and cents == rate.tipped(answer)
  }
}

// True if the ordering tool was asked about the subgroup, and its answer comes to `cents` with a
// tip.
pub spec fn was_priced_at(group: [Bool], cents: Int, rate: TipRate) -> Bool {
  any ask(asked, _) returned answer { asked == group and cents == rate.tipped(answer) }
}

// True if the book has each of the ordering tool's answers, with its tip, and nothing else.
pub spec fn Book.has_just_the_answers(self) -> Bool {
  has_every_answer(@prices, @rate)
    and every group, cents in @prices { was_priced_at(group, cents, @rate) }
}

// True if each subgroup in the book has an item for each diner.
pub spec fn Book.is_for(self, diners: Int) -> Bool {
  every group, _ in @prices { group.size == diners }
}

// True if the group has some of the diners, but not all of them.
pub spec fn is_subgroup(group: [Bool], diners: Int) -> Bool {
  group.size == diners and group.has(true) and group.has(false)
}

pub spec fn was_refused() -> Bool {
  any ask returned cents { cents < 0 }
}

// True if one of the ordering tool's answers doesn't fit in an Int once it has its tip.
pub spec fn was_too_large(rate: TipRate) -> Bool {
  any ask returned answer { rate.tipped(answer) > Int.max_value() }
}

// A claim can't name a callback's calls, so every call of `price` has to go through here.
// proved.stet shows that they all do, and that this makes just one.
fn ask(group: [Bool], price: fn([Bool]) -> Int) -> Int {
  claim result == price(group)

  price(group)
}
