at,event,buyer,project,broker,unit,same_as
2026-01-05 10:00,registration,B-101,Marina Gate,Palm Realty,,
2026-01-12 16:30,viewing,B-101,Marina Gate,Palm Realty,,
2026-01-20 09:15,registration,B-207,Marina Gate,Dune Homes,,
2026-02-10 11:00,viewing,B-207,Marina Gate,Dune Homes,,
2026-02-20 12:00,registration,B-101,Marina Gate,Palm Realty,,
2026-02-22 09:00,same_person,B-207,,,,B-101
2026-03-03 14:00,reservation,B-207,Marina Gate,,1204,
2026-02-01 10:00,registration,B-150,Creek Views,Dune Homes,,
2026-02-15 13:00,call,B-150,Creek Views,Dune Homes,,
2026-02-25 17:45,switch,B-150,Creek Views,Oasis Estates,,
2026-03-02 10:30,registration,B-150,Creek Views,Palm Realty,,
