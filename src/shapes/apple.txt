    /
 ######
########
########
########
########
 ######
 ##  ##

      /
 ### /###
##########
##########
##########
##########
##########
##########
 ########
  ######
  ##  ##

       /
  ### /###
 ##########
############
############
############
############
############
############
 ##########
 ##########
  ########
   ##  ##
