client,matter,seniority,office,from,to
Acme,Merger|Patents,Associate,Paris,2027-01-01,2027-01-31
"Birch, Inc.",Lease,Associate,Paris,2027-01-01,2027-01-31
