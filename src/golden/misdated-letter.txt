object: Bronze mirror
origin: Italy

document letter 1931: Ana to her brother
  cites: book
  firsthand 1925..1931 location: France

document survey 1950: Survey
  cites: letter
  firsthand 1925..1931 location: France

document catalog 1960: Sale catalog
  cites: letter
  firsthand 1925..1931 location: France

document book 1945: Book
