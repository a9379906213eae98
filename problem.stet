// Why a bill couldn't be split.
pub type Problem = no_diners | negative_bill | bad_exact_limit | no_orders | unpriced | too_large

// Returns a message for the problem. It isn't to be freed, and has no zero byte at its end.
export fn Problem.message(self) -> Str {
  match self {
    :no_diners => "there has to be at least one diner"
    :negative_bill => "the bill can't be negative"
    :bad_exact_limit => "exact_up_to has to be from 0 to 20"
    :no_orders => "orders has to be at least 1"
    :unpriced => "a subgroup couldn't be priced"
    :too_large => "a subgroup's saving doesn't fit in 64 bits"
  }
}
