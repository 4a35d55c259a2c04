# conflicts
Explains why a set of requirements can't all hold, by listing its minimal clashes and minimal repairs.
