// Follows found objects through a railway's stations, its central storage and the police.

pub module

import ./period

pub type Period = period.Period
