object: Bronze mirror
origin: Italy
document catalog 1931: Sale catalog
  firsthand 1931 sale: Ana -> Bo
  firsthand 1931 location: France
document review 1931-06-12: Review of the sale
  cites: catalog
  firsthand 1931 sale: Ana -> Bo
  firsthand 1931 location: France
