object: Marble youth
origin: Greece
document letter 1952: A professor's letter
cites: memo
firsthand 1952 location: Switzerland
document guide 1975: A guide to the collections
document affidavit 1998: Statement of Clara Voss
firsthand 1960..1985 owner: Clara Voss
firsthand 1960..1985 location: Switzerland
document memo: A memo, now lost
cites: guide
