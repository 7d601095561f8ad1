{
  "lot": 1,
  "price_steps": [
    { "from": 0, "step": 0.0001 },
    { "from": 1, "step": 0.01 }
  ],
  "cash_dividend": { "buy": "adjust", "sell": "keep" },
  "special_dividend": { "buy": "adjust", "sell": "adjust" },
  "stock_dividend": { "buy": "adjust", "sell": "adjust" },
  "split": { "buy": "adjust", "sell": "adjust" },
  "reverse_split": { "buy": "cancel", "sell": "cancel" }
}
