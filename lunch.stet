// Splits a group order's bill by Shapley value.
