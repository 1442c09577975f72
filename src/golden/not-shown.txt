object: Faience cat
origin: Egypt
document register 1955: City Museum loan register
firsthand 1950..1955 loan: Ana -> City Museum
firsthand 1955 publication: Guide to the Museum, London
