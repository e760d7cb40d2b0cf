# What the scripts that draw days share. The variable `seed` chooses the day.
function below(n) { seed = (seed * 16807 + 12345) % 2147483647; return int(seed / 7) % n }
function line(name, start, span, rest) { print name, clock(start), clock(start + span), rest }
