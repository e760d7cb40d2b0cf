# Highest precedence first. The commands are run from the project's top folder.
power:    awk -f example/common.awk -f example/power.awk
comms:    awk -f example/common.awk -f example/comms.awk
exercise: awk -f example/common.awk -f example/exercise.awk
