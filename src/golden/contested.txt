object: Silver bowl
origin: Italy
document letter 1950: Ana to her brother
firsthand 1950 owner: Ana
firsthand 1950 location: France
secondhand 1920 location: Greece
origin: Greece
document report 1995: Police report
secondhand 1978 location: ITALY
document catalog 2000: Sale catalog
cites: letter
secondhand 1950 location: France
origin: italy
