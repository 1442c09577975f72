object: Bronze mirror
origin: Italy
document letter 1950: Ana to her brother
firsthand 1950 location: France
document diary 1960: Ana's diary
firsthand 1960 location: Italy
document yearbook 1970: Museum yearbook
firsthand 1965 location: Spain
document card 1970-03: A postcard
firsthand 1970 location: Switzerland
document receipt 1970-11-14: A receipt
firsthand 1970-11-13 owner: Ana
firsthand 1970-11-14 owner: Bo
firsthand 1970-11-13 location: Austria
