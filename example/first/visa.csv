Date,Description,Debit,Credit
2026-10-08,NETFLIX.COM,15.49,
2026-10-12,LOTTOCLUB,5.00,
2026-10-17,PLANET FITNESS,24.99,
2026-11-08,NETFLIX.COM,15.49,
2026-11-12,LOTTOCLUB,5.00,
2026-11-17,PLANET FITNESS,24.99,
2026-12-08,NETFLIX.COM,17.99,
2026-12-12,LOTTOCLUB,5.00,
2026-12-17,PLANET FITNESS,24.99,
2026-12-30,CORNER GROCER,41.20,
