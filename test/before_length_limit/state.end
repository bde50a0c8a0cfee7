
3917332453 9437 14 2 4909
