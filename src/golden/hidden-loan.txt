object: Clay lamp
document register 1930: Loan register
  firsthand 1930 loan: Bo -> Museum
document ledger 1950: Family ledger
  firsthand 1920..1940 owner: Ana
document policy 1975: Insurance policy
  firsthand 1975 owner: Bo
document catalog 1985: Sale catalog
  cites: register
  secondhand 1910..1980 loan: Bo -> Museum
