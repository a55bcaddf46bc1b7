 ba##a
 ######
########
########
   ##
   ##
   ##

 b####
a######a
########
########
   ##
   ##
   ##
   ##

  a####a
b########
##########
##########
    ##
    ##
    ##

  ba##ab
c########
##########
##########
   ####
   ####
   ####

  a####a
b########
##########
##########
   ####
   ####
   ####
   ####

 eca##ac
 b######b
d########d
##########
##########
   ####
   ####
   ####
   ####

  da####ad
eb########b
c##########c
############
############
    ####
    ####
    ####
    ####

  eb####b
 c########c
d##########d
a##########a
############
############
    ####
    ####
    ####
    ####

  hec####ce
 fb########bf
ga##########ag
d############d
##############
##############
     ####
     ####
     ####
     ####
     ####

  hec####ce
 fb########bf
ga##########ag
d############d
##############
##############
    ######
    ######
    ######
    ######
    ######
    ######

   hdb####bdh
 ifa########af
 e############e
g##############g
c##############c
################
################
     ######
     ######
     ######
     ######
     ######

   ifda####adf
  hb##########bh
 e##############e
g################g
c################c
##################
##################
      ######
      ######
      ######
      ######
      ######
      ######

    hfa####afh
  je##########e
 ic############ci
 d##############d
g################g
b################b
##################
##################
      ######
      ######
      ######
      ######
      ######
      ######
      ######

    igc######cgi
   fa##########af
 jd##############d
 e################e
h##################h
b##################b
####################
####################
       ######
       ######
       ######
       ######
       ######
       ######
       ######
       ######

     jfb####bfj
   ke##########ek
  ha############ah
 i################i
lc################c
g##################g
d##################d
####################
####################
      ########
      ########
      ########
      ########
      ########
      ########
      ########

     khe######ehk
    f############f
  jb##############bj
 ia################ai
ld##################d
g####################g
c####################c
######################
######################
       ########
       ########
       ########
       ########
       ########
       ########
       ########
       ########

     mjda####adjm
   oic##########ci
  lf##############fl
 ne################en
 h##################h
k####################k
g####################g
b####################b
######################
######################
       ########
       ########
       ########
       ########
       ########
       ########
       ########
       ########
       ########

      pkgb####bgkp
     ja##########aj
   nf##############fn
  mc################cm
 oe##################eo
 h####################h
l######################l
i######################i
d######################d
########################
########################
        ########
        ########
        ########
        ########
        ########
        ########
        ########
        ########
        ########
