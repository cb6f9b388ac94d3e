at,event,buyer,project,broker,unit,same_as,price,amount
2026-01-05 10:00,registration,B-101,Marina Gate,Palm Realty,,,,
2026-01-20 09:15,registration,B-207,Marina Gate,Dune Homes,,,,
2026-01-25 14:00,reservation,B-207,Marina Gate,,1204,,1500000,
2026-01-31 12:00,payout,B-207,Marina Gate,Dune Homes,1204,,,60000
2026-02-10 09:00,same_person,B-207,,,,B-101,,
