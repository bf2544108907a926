// Chooses the cuts that turn a score into ordered actions, at the lowest cost on past examples.

pub module

import ./lookup

pub type Table = lookup.Table
