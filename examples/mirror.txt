object: Bronze mirror
origin: Italy

document letter 1931: Ana Rossi to her brother
  firsthand 1925..1931 owner: Ana Rossi
  firsthand 1931 location: France

document catalog 1985: Marlow's sale catalog
  cites: letter
  secondhand 1910..1931 owner: Ana Rossi
  firsthand 1960..1985 owner: Edward Hale
