# The relay satellite carries video from 15:10 to 15:50.
has("link=video") {
  avoid(NR, minutes("00:00"), minutes("15:10"))
  avoid(NR, minutes("15:50"), minutes("24:00"))
}
END { conclude("the video window is 15:10 to 15:50") }
