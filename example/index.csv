date,level
2021-01-01,100
2022-01-01,104
2023-01-01,110
2024-01-01,112.5
2025-01-01,120
2026-01-01,125
2026-06-01,130
