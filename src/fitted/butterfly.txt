  \  /
##c\/ ##
########
ba####ab
  ####
 ######
 ##  ##

   \  /
##b \/ b##
##########
da######a
   ####
 ########
 ##c  c##

   \  /
##a \/ a##
##########
 ########
   ####
 b######b
 ########
 ##c   ##

    \  /
###b \/ b###
############
da########ad
   e####
  ########
  ########
  ##c  c##

### \  / ###
#### \/ ####
 ##########
  ########
  ba####a
  ########
 ##########
 ###    ###

### \  / ###
#####\/#####
 ##########
 ##########
  ba####ab
  ########
 ##########
 ###c   ###

##d \  / d##
#####\/#####
############
c##########c
 ea######a
  b######b
  ########
 ####  ####
 ###    ###

###c \  / c###
##### \/ #####
d############d
h############h
  b########b
  ea######ae
 g##########g
 #####  #####
 ###fi   f###

##b        b##
#### \  / ####
######\/######
a############a
 ############
  f########f
   c######c
 g##########
 ############
 #####  #####
 e##d    d##e

###f      f###
#### \  / ####
######\/######
##############
g############g
 d##########d
  hc######ch
  e########e
 i##########
 ############
 #####  #####
 b##a    a##b

###d \    / d###
##### \  / #####
#######\/#######
################
g##############g
 c############c
   ea######ae
  h##########h
  ############
 ##############
 #####f  f#####
 b###i     ###b

###c  \    /  c###
#####b \  / b#####
####### \/ #######
##################
i################i
 d##############d
   e##########e
    f########f
  g############g
  ##############
  ######  ######
  ####aj   a####
  ###h      h###

####f  \    /  f####
######g \  / g######
#######a \/ a#######
####################
j##################j
 e################e
   i############i
    kb########b
   d############d
  ################
  #######  #######
  #####c    c#####
  ####h      h####

####k           ####
###### \    / ######
####### \  / #######
######## \/ ########
h##################h
j##################j
 gb##############bg
    a##########a
     e########e
   i############i
  c##############c
  ################
  #######  #######
  #####f    f#####
  ###d        d###

####e            e####
######f \    / f######
######## \  / ########
######### \/ #########
h####################h
 ####################
 i##################i
    d############d
      a########a
    b############b
  j################
  ##################
  #######g  g#######
  ######      ######
  ####c        c####

####e            e####
######g \    / g######
######## \  / ########
######### \/ #########
######################
m####################m
 b##################b
  ia##############ai
    ld##########dl
    nc##########cn
   f##############f
  k################k
  ##################
  #######h  h#######
  ######j    j######
  #####o       #####

####br            rb####
#######s \    / s#######
########m \  / m########
#########h \/ h#########
########################
o######################o
 f####################f
  i##################i
    j##############j
      n##########n
    pa############ap
   e################e
  k##################k
  #########  #########
  #######dq  qd#######
  ######g      g######
  c####l        l####c
