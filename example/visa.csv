Date,Card,Description,Amount
2025-01-06,4417,CORNER GROCER,61.20
2025-02-14,4417,ANCESTRY.COM 8002623787,189.00
2026-02-16,4417,ANCESTRY.COM 8002623787,229.00
2026-03-09,4417,NORTON *AP1234567,94.99
2026-06-05,4417,NETFLIX.COM,15.49
2026-06-12,4417,APPLE.COM/BILL,2.99
2026-06-13,4417,CORNER GROCER,48.75
2026-06-17,4417,PLANET FITNESS 0412,24.99
2026-06-22,4417,APPLE.COM/BILL,14.99
2026-06-26,4417,APPLE.COM/BILL,4.99
2026-07-06,4417,NETFLIX.COM,15.49
2026-07-13,4417,APPLE.COM/BILL,2.99
2026-07-17,4417,PLANET FITNESS 0412,24.99
2026-07-20,4417,APPLE.COM/BILL,14.99
2026-07-27,4417,APPLE.COM/BILL,4.99
2026-08-05,4417,NETFLIX.COM,15.49
2026-08-12,4417,APPLE.COM/BILL,2.99
2026-08-17,4417,PLANET FITNESS 0412,24.99
2026-08-20,4417,APPLE.COM/BILL,14.99
2026-08-26,4417,APPLE.COM/BILL,4.99
2026-08-28,4417,PAYMENT THANK YOU,-400.00
2026-09-07,9023,NETFLIX LOS GATOS CA,15.49
2026-09-14,9023,APPLE.COM/BILL,2.99
2026-09-17,9023,PLANET FITNESS 0412,24.99
2026-09-21,9023,APPLE.COM/BILL,14.99
2026-09-28,9023,APPLE.COM/BILL,4.99
2026-10-05,9023,NETFLIX LOS GATOS CA,17.99
2026-10-12,9023,APPLE.COM/BILL,2.99
2026-10-19,9023,PLANET FITNESS 0412,24.99
2026-10-20,9023,APPLE.COM/BILL,14.99
2026-10-26,9023,APPLE.COM/BILL,4.99
2026-11-02,9023,REFUND PLANET FITNESS,-24.99
2026-11-05,9023,NETFLIX LOS GATOS CA,17.99
2026-11-12,9023,APPLE.COM/BILL,2.99
2026-11-16,9023,PAYPAL *LOTTOCLUB,5.00
2026-11-17,9023,PLANET FITNESS 0412,24.99
2026-11-20,9023,APPLE.COM/BILL,14.99
2026-11-23,9023,PAYPAL *LOTTOCLUB,5.00
2026-11-26,9023,APPLE.COM/BILL,4.99
2026-11-30,9023,PAYPAL *LOTTOCLUB,5.00
2026-12-07,9023,NETFLIX LOS GATOS CA,17.99
2026-12-07,9023,PAYPAL *LOTTOCLUB,5.00
2026-12-14,9023,APPLE.COM/BILL,2.99
2026-12-14,9023,PAYPAL *LOTTOCLUB,5.00
2026-12-17,9023,PLANET FITNESS 0412,24.99
2026-12-21,9023,APPLE.COM/BILL,14.99
2026-12-21,9023,PAYPAL *LOTTOCLUB,5.00
2026-12-28,9023,APPLE.COM/BILL,4.99
2026-12-28,9023,PAYPAL *LOTTOCLUB,5.00
2026-12-30,9023,CITY STORAGE,120.00
