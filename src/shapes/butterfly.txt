   \  /
### \/ ###
##########
 ########
   ####
 ########
 ########
 ##    ##

###  \  /  ###
##### \/ #####
##############
 ############
   ########
    ######
  ##########
 ############
 ###      ###

####        ####
##### \  / #####
###### \/ ######
################
 ##############
   ##########
    ########
  ############
 ##############
 #####    #####
  ###      ###
