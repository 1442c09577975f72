Bronze mirror

EARLIEST FIRSTHAND RECORD
  Written 1975  invoice  firsthand  1960..1975 owner: Ana
  Written 1975  invoice  firsthand  1975 sale: Ana -> Bo
  Written 1975  invoice  firsthand  1960..1975 location: France
  The oldest claim, with no firsthand record from its time:
    catalog  secondhand  1950 location: Spain

OWNERSHIP
  GAP before 1960

  1960..1975  Ana
    1 independent source in 1 document; firsthand throughout; not corroborated.
    No record of how it was acquired.
    invoice  firsthand  1960..1975 owner: Ana  source 1
    invoice  firsthand  1975 sale: Ana -> Bo   source 1

  1975  Bo
    1 independent source in 1 document; firsthand throughout; not corroborated.
    invoice  firsthand  1975 sale: Ana -> Bo  source 1

  GAP after 1975

CUSTODY
  GAP before 1962

  1962..1964  Bo
    1 independent source in 1 document; not firsthand; not corroborated.
    catalog  secondhand  1962..1964 holder: Bo  source 1

  GAP between 1964 and 1965

  1965..1980  City Museum
    1 independent source in 1 document; not firsthand; not corroborated.
    catalog  secondhand  1965..1980 loan: Bo -> City Museum  source 1

  GAP after 1980

LOCATION
  GAP before 1950

  1950  Spain
    1 independent source in 1 document; not firsthand; not corroborated.
    catalog  secondhand  1950 location: Spain  source 1

  GAP between 1950 and 1960

  1960..1975  France
    1 independent source in 1 document; firsthand throughout; not corroborated.
    invoice  firsthand  1960..1975 location: France  source 1

  1965..1980  Canada
    1 independent source in 1 document; not firsthand; not corroborated.
    catalog  secondhand  1965..1980 location: Canada  source 1

  GAP after 1980

PUBLICATIONS AND SIGHTINGS
  None.

CONFLICTS
  Two locations at once:
    1960..1975  France  according to invoice
    1965..1980  Canada  according to catalog
  Bo is said to have lent it while someone else owned it:
    1965..1980  loan: Bo -> City Museum  according to catalog
    1960..1975  owner: Ana               according to invoice

DOCUMENTS
  invoice  1975  Ana's invoice
  catalog  1990  Sale catalog
