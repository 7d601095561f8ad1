# Orders Carried Overnight

Carries a stock exchange's unfilled orders from one trading day to the next.
