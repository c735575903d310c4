client,matter,seniority,office,from,to,rate,calculation
Acme,Merger,Partner,London|Paris,2027-01-01,2027-06-30,720.00,set 800.00 (Standard); less 10% = 720.00 (Acme letter)
Acme,Merger,Partner,London|Paris,2027-07-01,2027-12-31,700.00,set 800.00 (Standard); less 10% = 720.00 (Acme letter); capped at 700.00 (Merger addendum)
Acme,Merger|Patents,Associate,London,2027-01-01,2027-12-31,360.00,set 400.00 (Standard); less 10% = 360.00 (Acme letter)
Acme,Merger|Patents,Associate,Paris,2027-02-01,2027-12-31,360.00,set 400.00 (Standard); less 10% = 360.00 (Acme letter)
Acme,Patents,Partner,London|Paris,2027-01-01,2027-12-31,720.00,set 800.00 (Standard); less 10% = 720.00 (Acme letter)
"Birch, Inc.",Lease,Partner,London|Paris,2027-01-01,2027-12-31,800.00,set 800.00 (Standard)
"Birch, Inc.",Lease,Associate,London,2027-01-01,2027-12-31,400.00,set 400.00 (Standard)
"Birch, Inc.",Lease,Associate,Paris,2027-02-01,2027-12-31,400.00,set 400.00 (Standard)
