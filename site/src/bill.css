.bill { justify-self: center; width: min(32rem, 100%); }
