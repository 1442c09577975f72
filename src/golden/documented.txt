object: Marble head
origin: Italy
document diary 1924: Diary of the dig
firsthand 1924 location: Italy
document letter 1931: Ana to her brother
firsthand 1925..1931 owner: Ana
firsthand 1925..1931 location: Switzerland
document survey 1962: Heads in Private Hands
firsthand 1960..1962 owner: Edward Hale
firsthand 1962 location: France
document catalog 1985: Sale catalog
cites: letter, survey
secondhand 1925..1931 location: Switzerland
secondhand 1960..1985 owner: Edward Hale
