   ####
 ########
##########
##########
   ####
   ####
   ####
   ####

    ######
  ##########
 ############
##############
##############
     ####
     ####
     ####
     ####
    ######
    ######

     ######
   ##########
  ############
 ##############
################
################
################
     ######
     ######
     ######
     ######
     ######
