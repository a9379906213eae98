// Why a bill couldn't be split. New problems go at the end, so that the others keep their numbers.
pub type Problem =
  | no_diners
  | negative_bill
  | bad_exact_limit
  | no_orders
  | unpriced
  | too_large
  | bad_tip
  | bad_least_saving
  | bad_labels
  | bad_teams

// Returns a message for the problem. It isn't to be freed, and has no zero byte at its end.
export fn Problem.message(self) -> Str {
  match self {
    :no_diners => "there has to be at least one diner"
    :negative_bill => "the bill can't be negative"
    :bad_exact_limit => "exact_up_to has to be from 0 to 20"
    :no_orders => "orders has to be at least 1"
    :unpriced => "a subgroup couldn't be priced"
    :too_large => "a subgroup's tipped price or saving doesn't fit in a signed 64-bit number"
    :bad_tip => "tip has to be from 0 to the whole bill"
    :bad_least_saving => "least_saving can't be negative"
    :bad_labels => "labels has to be empty, or have one for each diner"
    :bad_teams => "teams has to be empty, or have a team number for each diner"
  }
}
