   \  /
### \/ ###
##########
 ########
   ####
 ########
 ########
 ##    ##

###  \  /  ###
##### \/ #####
##############
 ############
   ########
    ######
  ##########
 ############
 ###      ###

 ###        ###
##### \  / #####
###### \/ ######
################
 ##############
  ############
    ########
  ############
 ##############
 #####    #####
  ###      ###
