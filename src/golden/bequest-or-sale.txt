object: Bronze mirror

document stock 1935: Stock book
  firsthand 1925..1935 holder: Dealer

document register 1932: Loan register
  firsthand 1930..1932 loan: ? -> Museum

document probate 1950: Probate record
  firsthand 1950 bequest: Ana -> Bo

document invoice 1950: Invoice
  firsthand 1950 sale: Ana -> Bo
