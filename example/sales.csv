id,date,house,status,price,currency,basis,earlier,description
A1,2021-06-15,Ashby's,sold,6000,GBP,hammer,,"Walnut bureau, Hartley family"
A2,2023-10-04,Maison Varenne,sold,9800,EUR,total,A1,Bureau en noyer
A3,2026-03-12,Ashby's,sold,"12,000",GBP,hammer,A2,"George I walnut bureau, ex Hartley"
B1,2025-11-20,Corwin & Hale,sold,14500,USD,total,,Walnut bureau with feather banding
B2,2026-09-18,Corwin & Hale,withdrawn,60000,USD,hammer,B1,Walnut bureau with feather banding
C1,2026-05-07,Maison Varenne,sold,9000,EUR,hammer,,Burr walnut bureau on bun feet
D1,2026-01-22,Corwin & Hale,sold,3100,USD,hammer,,"Walnut bureau, much restored"
E1,2026-06-30,Corwin & Hale,sold,48000,USD,total,,Walnut bureau with a royal inventory mark
F1,2026-04-14,Lindt Auktionen,sold,11000,CHF,total,,Schreibkommode aus Nussbaum
G1,2026-02-10,Ashby's,unsold,8000-12000,GBP,,,Small walnut bureau
H1,2026-10-01,Corwin & Hale,sold,15750,USD,total,,"Burr walnut bureau, on bun feet"
