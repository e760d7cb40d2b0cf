# mediate

Circulates a crew's day plan among fixing commands until all accept it, or names the fixers that
keep undoing each other's changes.
