object: Clay lamp
document ledger 1950: Family ledger
  firsthand 1920..1940 owner: Ana
document stock 1935: Bo's stock book
  firsthand 1922..1925 holder: Bo
  firsthand 1925..1935 loan: Bo -> Museum
document register 1930: Loan register
  firsthand 1930 loan: Bo -> Museum
