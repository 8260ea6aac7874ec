// Follows found objects through a railway's stations, its central storage and the police.

pub module

import ./period
import ./rules

pub type Period = period.Period
pub type Name = rules.Name
pub type Rule = rules.Rule
pub type Rules = rules.Rules
pub type Deadlines = rules.Deadlines
