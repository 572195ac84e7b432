# Shopping Center Charges Audited

A library that restates a supermarket's share of shopping center upkeep after an audit, and a small
command that drives it.
