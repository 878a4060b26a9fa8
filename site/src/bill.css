.bill { max-width: 32rem; }
