// The package doesn't use these. They stay because Truth and TrueRate are public, so a program's
// claims may name them, and it has to keep building.
part of theory

pub spec fn Truth.inflow(self, limit: Int, total: Int) -> Int { @inflow_in(limit, total, :steps) }

pub spec fn TrueRate.flow(self, limit: Int) -> Int { @flow_in(limit, :steps) }
