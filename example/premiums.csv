house,currency,since,above,percent
Ashby's,GBP,,0,25
Ashby's,GBP,2025-01-01,0,26
Ashby's,GBP,2025-01-01,10000,20
Corwin & Hale,USD,,0,25
Maison Varenne,EUR,,0,28
