object: Marble head of a youth

document letter 1931-03-10: Ana Rossi to her brother
  firsthand 1925..1931 owner: Ana Rossi

document catalog 1985: Marlow's sale catalog, lot 41
  cites: letter, survey
  secondhand 1928..1931 owner: Ana Rossi

document survey 1962: Survey of private collections
  cites: letter
  firsthand 1960..1962 owner: Hale, Edward
