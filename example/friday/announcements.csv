announcement,revision,kind,symbol,ex_date,cash,shares_after,shares_before
ACME-SPLIT,1,split,ACME,2027-01-11,,5,2
BOLT-Q4,1,cash_dividend,BOLT,2027-01-11,0.125,,
