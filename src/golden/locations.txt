object: Bronze mirror
origin: Italy
document invoice 1975: Ana's invoice
firsthand 1960..1975 owner: Ana
firsthand 1975 sale: Ana -> Bo
firsthand 1960..1975 location: France
document catalog 1990: Sale catalog
secondhand 1950 location: Spain
secondhand 1962..1964 holder: Bo
secondhand 1965..1980 loan: Bo -> City Museum
secondhand 1965..1980 location: Canada
