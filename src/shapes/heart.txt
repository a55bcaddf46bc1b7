 ##  ##
########
########
########
########
 ######
  ####
   ##

  ##      ##
 #####  #####
##############
##############
 ############
  ##########
   ########
    ######
     ####
      ##

  ####    ####
 ######  ######
################
################
 ##############
  ############
  ############
   ##########
    ########
     ######
      ####
       ##
