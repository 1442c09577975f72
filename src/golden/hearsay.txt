object: Red-figure krater
origin: Italy
document note: A dealer's note, now lost
document stock 1972: Stock book of Galerie Nord
firsthand 1970..1972 location: Switzerland
firsthand 1972 sale: Galerie Nord -> Bo
document cat80 1980: Exhibition catalog
cites: note
secondhand 1930..1969 owner: A private collection
secondhand 1930..1969 location: Switzerland
document cat95 1995: Sale catalog
cites: note
secondhand 1925 location: France
document cat99 1999: Another sale catalog
cites: cat80
secondhand 1930..1969 location: Switzerland
