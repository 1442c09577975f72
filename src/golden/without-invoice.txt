object: Bronze mirror

document invoice 1931: Invoice
  firsthand 1931 owner: Bo

document news 1931-06-12: Newspaper
  cites: invoice
  secondhand 1931 owner: Bo

document diary 1950: Diary
  firsthand 1931-09..1940 owner: Bo
