      ####
    ######
   #######
  #######
  #######
 #######
 ######
 ####
/

         ####
      #######
     ########
    #########
   #########
  ##########
  #########
 #########
 ########
 #######
 ####
/

            ####
         #######
       #########
      #########
     ##########
    ##########
   ###########
   ###########
   ##########
  ##########
  #########
 #########
 #######
 ####
/
