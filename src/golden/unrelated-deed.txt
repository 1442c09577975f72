object: Glass flask
document receipt 1902: Receipt
  firsthand 1902 sale: ? -> Ana
document deed 1905: Deed
  firsthand 1905 owner: Ana
document register 1930: Loan register
  firsthand 1930 loan: Bo -> Museum
document invoice 1940: Invoice
  firsthand 1940 sale: Ana -> ?
document catalog 1985: Catalog
  secondhand 1900..1950 owner: Ana
