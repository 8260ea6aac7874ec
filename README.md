# Station Lost Property

A library that follows found objects through a railway's stations, its central storage and the police, with a small command that drives it.
