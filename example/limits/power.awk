# The solar arrays are parked until 11:00, so heavy loads have to wait.
has("power=high") { avoid(NR, minutes("00:00"), minutes("11:00")) }
END { conclude("the arrays are parked until 11:00") }
