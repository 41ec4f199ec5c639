// Writes DNS zone files from a plan of hosts, services and delegations.

pub module

import ./src/names

pub type Name = names.Name
pub type BadName = names.BadName
pub type Flaw = names.Flaw
