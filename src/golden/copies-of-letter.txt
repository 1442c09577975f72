object: Marble head
origin: Italy
document letter 1931: Ana to her brother
  firsthand 1925..1931 owner: Ana
  firsthand 1925..1931 location: Switzerland
document geneva 1950: Geneva catalog
  cites: letter
  firsthand 1925..1931 owner: Ana
  firsthand 1925..1931 location: Switzerland
document london 1955: London catalog
  cites: letter
  firsthand 1925..1931 owner: Ana
  firsthand 1925..1931 location: Switzerland
document guide 1958: Collector's guide
  cites: letter
  secondhand 1925..1931 owner: Ana
document memoir 1960: A neighbor's memoir
  cites: letter
  firsthand 1925..1940 owner: Ana
