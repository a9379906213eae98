// Splits a group order's bill by Shapley value: each diner pays what they add to the bill, averaged
// over the orders in which the diners could have joined.

import ./alike { Roster }
import ./bounds
import ./breakaways { Breakaway }
import ./exact
import ./pricing { Book, Menu }
import ./problem { Problem }
import ./sampled
import ./teams
import ./tipping { TipRate }

pub data Options {
  // A group of up to this many diners is split exactly, which takes 2^diners - 2 prices. It can be
  // from 0, to always sample, to 20. With labels, a group of up to 40 diners is split exactly if it
  // has at most 2^exact_up_to mixes, counting the empty one and the whole one.
  exact_up_to: Int = 16,
  // How many joining orders to sample for a larger group, which has to be at least 1. Each takes up
  // to diners - 1 prices. Four times as many orders make the estimates twice as accurate.
  orders: Int = 2000,
  // Chooses which orders are sampled.
  seed: u64 = 0,
  // How many cents of the bill are tip, from 0 to the whole bill. No subgroup tips more than that,
  // so a price of bill - tip or more has the tip added. A lower one is multiplied by
  // bill / (bill - tip), to the nearest cent, with a half going up.
  tip: Int = 0,
  // A subgroup is only listed as a breakaway if it would save at least this many cents. It can't be
  // negative, and it changes nobody's share.
  least_saving: Int = 0,
  // A label for each diner, or else empty. Equal labels promise that swapping those diners never
  // changes a price. That isn't checked, and a wrong label gives wrong shares. A subgroup's *mix*
  // is how many diners of each label it has. The labels are only borrowed until the split returns.
  labels: [Int] = [],
  // A team number for each diner, or else empty. Diners with equal numbers are one team. Each team
  // is examined after the split's usual questions, so it's a breakaway if it would save enough,
  // even where a sample would miss it. Teams change nobody's share. The numbers are only borrowed
  // until the split returns.
  teams: [Int] = [],
}

// Returns options that split up to 16 diners exactly, and otherwise sample 2,000 orders. They have
// no tip, labels or teams, and list every saving.
export fn default_options() -> Options { Options {} }

pub type Method = exact | sampled

pub data Split {
  // What each diner pays, in cents. A share is negative if that diner saves the others more than
  // their own food costs.
  shares: List<Int>,
  method: Method,
  // How many subgroups were priced.
  examined: Size,
  // Those of them that would pay less by ordering separately, by at least `least_saving`, with the
  // largest saving first. After sampling, there may be others that weren't examined, but no team is
  // missed. With labels, each stands for all the subgroups with its mix, none of which would save
  // more.
  breakaways: List<Breakaway>,
}

// Splits a bill of `bill` cents, including any tip, among diners who are numbered from 0.
//
// `price` is given an item for each diner, which is true if they're in the subgroup, and returns
// the cents that those diners would pay if they ordered by themselves, with no tip. If it can't
// say, it returns a negative number, and the split fails without asking again. It's never asked
// about the empty group, which costs nothing, or the whole group, which costs `bill`. The items are
// only valid until `price` returns. With labels, it's asked about each mix at most once, and is
// shown the subgroup with the lowest-numbered diners of each label.
//
// A split can't read the clock or anything else outside, so the same arguments and prices always
// give the same result.
//
// From C, free a result that's `ok` with lunch_drop_Split. If the split was made inside lunch_TRY
// with a heap, the drop has to be too, with the same heap. A failure holds nothing to free.
export fn split(diners: Int, bill: Int, options: Options, price: fn([Bool]) -> Int) -> Split
    fails Problem uses nothing {
  // The claims know the tip by its rate, and the labels by the diners' kinds, which are equal for
  // two diners just when they're alike.
  spec rate = TipRate { tip: options.tip, bill }
  spec kinds = alike.kinds_for(diners, options.labels)

  // --- The shares ---

  // Everyone has a share, and they add up to the bill.
  claim if succeeds { result.shares.size == diners and result.shares.sum() == bill }

  // A split is exact whenever the group is small enough.
  claim if succeeds {
    (result.method is :exact)
      == (diners <= 40 and alike.mix_count(kinds) <= 1 << options.exact_up_to)
  }

  // Exact shares are the averages over every joining order, with the tool's answers as prices.
  claim if succeeds and result.method is :exact {
    any exact.price_every_mix returned prices {
      exact.matches_answers(prices, kinds, bill, rate)
        and exact.are_fair(result.shares, prices, kinds)
    }
  }

  // Sampled shares are the averages over the seed's orders, on any menu that has the tool's
  // answers.
  claim if succeeds and result.method is :sampled {
    every menu: Menu {
      if pricing.has_every_answer(menu, rate) {
        sampled.are_averages(result.shares, menu, kinds, bill, options.orders, options.seed)
      }
    }
  }

  // There is such a menu, so a claim about all of them says something.
  claim if succeeds {
    any menu: Menu { pricing.has_every_answer(menu, rate) }
  }

  // In either mode, nobody pays more than the most that they add, or less than the least.
  claim if succeeds {
    every menu: Menu {
      if pricing.has_every_answer(menu, rate) { bounds.are_kept(result.shares, menu, kinds, bill) }
    }
  }

  // In either mode, two with the same label pay within a cent of each other.
  claim if succeeds {
    every a, label in options.labels {
      every b, other in options.labels {
        if label == other { result.shares[a] - result.shares[b] <= 1 }
      }
    }
  }

  // --- The tip ---

  // In either mode, a tip moves nobody's share by more than the tip, give or take a cent. That's
  // from any shares that the claims above would allow for the same answers, had there been no tip.
  spec no_tip = TipRate { tip: 0, bill: 0 }
  spec subtotal = bill - options.tip
  claim if succeeds and result.method is :exact {
    every prices: List<Int> {
      every untipped_shares: List<Int> {
        if exact.matches_answers(prices, kinds, subtotal, no_tip)
            and exact.are_fair(untipped_shares, prices, kinds) {
          bounds.are_near(result.shares, untipped_shares, options.tip + 1)
        }
      }
    }
  }

  claim if succeeds and result.method is :sampled {
    every menu: Menu {
      every untipped_shares: List<Int> {
        if pricing.has_every_answer(menu, no_tip)
            and sampled.are_averages(
              untipped_shares, menu, kinds, subtotal, options.orders, options.seed,
            ) {
          bounds.are_near(result.shares, untipped_shares, options.tip + 1)
        }
      }
    }
  }

  // --- The questions to the tool ---

  // No subgroup is priced twice. Each is the first with its mix, so no mix is priced twice either.
  claim before pricing.ask(group, _) { pricing.ask(group) never called }
  claim before pricing.ask(group, _) { group == alike.first_like(kinds, group) }

  // Nor is the whole group or the empty one ever priced.
  claim before pricing.ask(group, _) { pricing.is_subgroup(group, diners) }

  // A refusal is the last thing that's asked, and it's the one way to fail as `unpriced`.
  claim before pricing.ask(_, _) { not pricing.was_refused() }
  claim (fails :unpriced) == pricing.was_refused()

  // A tipped price that doesn't fit is the last thing that's asked too, and fails as `too_large`.
  claim before pricing.ask(_, _) { not pricing.was_too_large(rate) }
  claim if pricing.was_too_large(rate) { fails :too_large }

  // `examined` counts the questions. An exact split asks them all, and a sample no more than it
  // needs.
  claim if succeeds { result.examined == pricing.ask.calls.size }
  claim if succeeds and result.method is :exact { result.examined == alike.mix_count(kinds) - 2 }
  claim if succeeds and result.method is :sampled {
    result.examined <= options.orders * (diners - 1) + teams.count(options.teams)
  }

  // --- The breakaways ---

  // The breakaways are just those subgroups that were priced below their shares, by at least the
  // least saving.
  claim if succeeds {
    every breakaway in result.breakaways {
      pricing.was_priced_at(breakaway.members, breakaway.price, rate)
        and breakaways.is_true_of(breakaway, result.shares)
        and breakaway.saving >= options.least_saving
    }
  }

  claim if succeeds {
    every pricing.ask(group, _) returned answer {
      saving = breakaways.total_of(group, result.shares) - rate.tipped(answer)
      if saving > 0 and saving >= options.least_saving {
        any breakaway in result.breakaways { breakaway.members == group }
      }
    }
  }

  // No subgroup pays more than the first with its mix, so none would save more. If any of them
  // would save enough, then, an examined mix is listed.
  claim if succeeds {
    every group: List<Bool> {
      if group.size == diners {
        breakaways.total_of(group, result.shares)
          <= breakaways.total_of(alike.first_like(kinds, group), result.shares)
      }
    }
  }

  // The largest saving is first, and no subgroup is listed twice.
  claim if succeeds { breakaways.are_ranked(result.breakaways) }

  // --- The teams ---

  // In either mode, each team's mix is priced, unless the team is everyone and so pays the bill.
  claim if succeeds {
    every number in options.teams {
      spec team = teams.team_of(options.teams, number)
      if team.has(false) { pricing.ask(alike.first_like(kinds, team)) returned _ }
    }
  }

  // No team is left paying more than that price, by the least saving, without being told.
  claim if succeeds {
    every number in options.teams {
      spec team = teams.team_of(options.teams, number)
      every pricing.ask(group, _) returned answer {
        saving = breakaways.total_of(team, result.shares) - rate.tipped(answer)
        if group == alike.first_like(kinds, team) and saving >= max(options.least_saving, 1) {
          any breakaway in result.breakaways {
            breakaway.members == group and breakaway.saving >= saving
          }
        }
      }
    }
  }

  // --- The failures ---

  // If an argument is bad, the split names the first such, and asks nothing.
  spec bad_argument = first_bad_argument(diners, bill, options)
  claim if bad_argument is not none { fails and pricing.ask never called }
  claim if fails problem { bad_argument is none or bad_argument == problem }

  // Good arguments are only refused for want of a price, or for a tipped price or a saving that's
  // too large to report.
  claim if bad_argument is none { succeeds or fails :unpriced or fails :too_large }
  claim if fails :too_large { pricing.was_too_large(rate) or breakaways.find failed _ }

  // A panic would abort a C program.
  claim never panics

  // --- The work ---

  check_arguments(diners, bill, options)

  var book = Book.new(TipRate { tip: options.tip, bill })
  roster = Roster.new(diners, options.labels)
  method: Method = if exact.can_split(roster, options.exact_up_to) { :exact } else { :sampled }
  shares = match method {
    :exact => exact.share_out(roster, bill, edit book, price)
    :sampled => sampled.share_out(roster, bill, options.orders, options.seed, edit book, price)
  }

  // An exact split has priced every team's mix already.
  if method is :sampled { teams.examine(options.teams, roster, edit book, price) }

  prove book.has_just_the_answers() and teams.are_examined(book.prices, kinds, options.teams)
  proof alike.labels_give_kinds(diners, options.labels)
  proof breakaways.first_subgroups_pay_most(roster.kinds, shares)
  Split {
    shares,
    method,
    examined: book.prices.size,
    breakaways: breakaways.find(book, shares, options.least_saving),
  }
}

// These are failures and not rules on the types, because a broken rule would abort a C program.
fn check_arguments(diners: Int, bill: Int, options: Options) fails Problem {
  if diners < 1 { fail :no_diners }
  if bill < 0 { fail :negative_bill }
  if not 0 <= options.exact_up_to <= exact.max_limit { fail :bad_exact_limit }
  if options.orders < 1 { fail :no_orders }
  if not 0 <= options.tip <= bill { fail :bad_tip }
  if options.least_saving < 0 { fail :bad_least_saving }
  if not options.labels.is_empty() and options.labels.size != diners { fail :bad_labels }
  if not options.teams.is_empty() and options.teams.size != diners { fail :bad_teams }
}

// What the claims mean by a bad argument. It's kept apart from `check_arguments`, so that one slip
// can't change both.
spec fn first_bad_argument(diners: Int, bill: Int, options: Options) -> Problem? {
  if diners < 1 { return :no_diners }
  if bill < 0 { return :negative_bill }
  if options.exact_up_to < 0 or options.exact_up_to > 20 { return :bad_exact_limit }
  if options.orders < 1 { return :no_orders }
  if options.tip < 0 or options.tip > bill { return :bad_tip }
  if options.least_saving < 0 { return :bad_least_saving }
  if options.labels.size != 0 and options.labels.size != diners { return :bad_labels }
  if options.teams.size != 0 and options.teams.size != diners { return :bad_teams }
  none
}
