# The solar arrays are parked until 11:00, so heavy loads have to wait.
has("power=high") && minutes($2) < minutes("11:00") { print "move", $1, "11:00"; edits++ }
END { print edits ? "propose the arrays are parked until 11:00" : "approve" }
