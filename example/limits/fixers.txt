# Highest precedence first. The commands are run from the project's top folder.
power:    awk -f example/common.awk -f example/limits/reply.awk -f example/limits/power.awk
comms:    awk -f example/common.awk -f example/limits/reply.awk -f example/limits/comms.awk
exercise: awk -f example/common.awk -f example/limits/reply.awk -f example/limits/exercise.awk
crew:     awk -f example/common.awk -f example/limits/reply.awk -f example/limits/crew.awk
