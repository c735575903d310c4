kind,name,client
seniority,Partner,
seniority,Associate,
office,London,
office,Paris,
client,Acme,
matter,Merger,Acme
matter,Patents,Acme
client,"Birch, Inc.",
matter,Lease,"Birch, Inc."
