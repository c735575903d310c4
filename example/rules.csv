action,amount,client,matter,seniority,office,from,to,source
set,800,,,Partner,,,,Standard
set,400,,,Associate,London,,,Standard
set,400,,,Associate,Paris,2027-02-01,,Standard
discount,10%,Acme,,,,,,Acme letter
cap,700,Acme,Merger,,,2027-07-01,,Merger addendum
