....#####
..########....##
.##########..###
###.###########
###############
.##########..###
..########....##
....#####
