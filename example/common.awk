# What both sets of fixers share.
function minutes(time) { return substr(time, 1, 2) * 60 + substr(time, 4, 2) }
function clock(minute) { return sprintf("%02d:%02d", minute / 60, minute % 60) }

# Whether this line of the plan has the whole word, after the activity's name.
function has(word) { return index($0 " ", " " word " ") }
