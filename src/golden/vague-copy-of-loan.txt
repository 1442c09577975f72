object: Bronze mirror

document register 1931-12: Bo's loan register
  firsthand 1920..1931-03 loan: Ana -> Bo

document label 1931-12: Museum label
  firsthand 1931-09 loan: Bo -> Museum

document will 1940: Ana's will
  firsthand 1920..1940 owner: Ana

document catalog 1985: Sale catalog
  cites: register
  secondhand 1931 loan: Ana -> Bo
