date,amount,description,is,account,notes
2026-03-09,94.99,NORTON *AP1234567,charge,Norton,
2026-02-16,229.00,ANCESTRY.COM 8002623787,purchase,,a DNA kit
2026-11-02,24.99,REFUND PLANET FITNESS,refund,Planet Fitness,
