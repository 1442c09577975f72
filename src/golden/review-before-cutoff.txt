object: Bronze mirror
origin: Italy

document catalog 1970: Sale catalog
  firsthand 1970 location: France

document review 1970-06-12: Review of the sale
  cites: catalog
  firsthand 1970 location: France
