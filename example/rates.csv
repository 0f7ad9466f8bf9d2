date,from,to,rate
2021-06-01,GBP,USD,1.41
2023-10-02,EUR,USD,1.05
2026-03-02,GBP,USD,1.3
2026-05-04,USD,EUR,0.9
