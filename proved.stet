// A claim can't name a callback's calls, so the claims on `split` are about those of `pricing.ask`.
// This file ties those to the callback itself. None of it is built into the library.

import ./lunch { Options, Split }
import ./pricing
import ./tipping { TipRate }

// Stands for any ordering tool, even one that would answer differently each time.
pub port Tool {
  price(group: [Bool]) -> Int
}

pub fn split_with_tool(diners: Int, bill: Int, options: Options) -> Split {
  // The tool gets just the questions that `ask` was given, and `ask` returns just what it said.
  claim Tool.price.calls.size == pricing.ask.calls.size
  claim every group: List<Bool> { Tool.price(group) never called or pricing.ask(group) called }
  claim every group: List<Bool> {
    every cents: Int {
      (pricing.ask(group) returned cents) == (Tool.price(group) returned cents)
    }
  }

  // These two only make the next claim quicker to prove.
  claim before pricing.ask(_, _) {
    every group: List<Bool> { Tool.price(group) never called or pricing.ask(group) called }
  }

  claim before pricing.ask(group, _) { pricing.ask(group) never called }

  // It's never asked about a subgroup twice, about everyone or no one, or after it has refused.
  claim before Tool.price(group) { Tool.price(group) never called }
  claim before Tool.price(group) { pricing.is_subgroup(group, diners) }
  claim before Tool.price(_) {
    every Tool.price(_) returned cents { cents >= 0 }
  }

  // Nor is it asked anything after an answer whose tipped price doesn't fit.
  spec rate = TipRate { tip: options.tip, bill }
  claim before Tool.price(_) {
    every Tool.price(_) returned cents { rate.tipped(cents) <= Int.max_value() }
  }

  lunch.split(diners, bill, options, group => Tool.price(group))
}
