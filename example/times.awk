function minutes(time) { return substr(time, 1, 2) * 60 + substr(time, 4, 2) }
function clock(minute) { return sprintf("%02d:%02d", minute / 60, minute % 60) }
