# Fair shares of lunch
A library for C programs that splits a group order's bill by Shapley value.
