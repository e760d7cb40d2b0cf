# The relay satellite carries video from 15:10 to 15:50.
has("link=video") && (minutes($2) < minutes("15:10") || minutes($3) > minutes("15:50")) {
  print "move", $1, "15:10"
  edits++
}
END { print edits ? "propose the video window is 15:10 to 15:50" : "approve" }
