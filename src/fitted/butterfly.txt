  \  /
##c\/ ##
########
b######b
  a##a
 ######
 ##  ##

   \  /
##b \/ b##
##########
da######a
   ####
 ########
 ##c  c##

   \  /
##a \/ a##
##########
 ########
   ####
 b######b
 ########
 ##c   ##

    \  /
###b \/ b###
############
da########ad
   e####
  ########
  ########
  ##c  c##

### \  / ###
#### \/ ####
############
 a########a
   b####b
 c########c
 ####  ####
 ###d   ###

##a \  / a##
#### \/ ####
############
e##########e
 fc######cf
  d######d
 b########b
 ####  ####
 ###g   ###

### \  / ###
#### \/ ####
############
b##########b
 a########a
  d######
 c########c
 ##########
 ####  ####
 ###    ###

###f       ###
#####\  /#####
######\/######
e############e
 d##########d
    ######
  a########a
 b##########b
 #####  #####
 ###c    c###

###f      f###
#####\  /#####
######\/######
a############a
h############
  e########e
   c######c
 g##########g
 ############
 ####b  b####
 ###d    d###

###e        e###
##### \  / #####
###### \/ ######
b##############b
j##############
 ga##########ag
   ic######ci
   d########d
  ############
  ############
  ####f  f####
  ###h    h###

####g \    /  ####
#####a \  / a#####
####### \/ #######
b################b
 ################
  d############d
    f########f
   e##########e
  ##############
  ##############
  #####    #####
  ###c      c###

####h \    /  ####
#####b \  / b#####
####### \/ #######
##################
g################g
 c##############c
   d##########d
    e########e
  f############f
  ##############
  ######  ######
  #####    #####
  ###a      a###

####f  \    /  f####
######g \  / g######
#######a \/ a#######
####################
j##################
 e################e
   i############i
     c########c
   b############b
  ################
  #######  #######
  #####d    d#####
  ####h      h####

####i          i####
#####a \    / a#####
####### \  / #######
######## \/ ########
e##################e
 ##################
 jb##############bj
    c##########c
     g########g
   k############
  f##############f
  ################
  ######d  d######
  #####h    h#####
  ####        ####

####e          e####
###### \    / ######
####### \  / #######
######## \/ ########
b##################b
 ##################
 ##################
  i##############
    f##########f
    h##########h
   a############a
  c##############c
  ################
  ######d  d######
  #####g    g#####
  ####        ####

####gq           g####
######i \    / i######
#######a \  / a#######
######### \/ #########
b####################b
m####################m
 d##################d
  lc##############cl
    of##########fo
    pe##########ep
   h##############h
  j################j
  ##################
  #######k  k#######
  ######n    n######
  #####        #####

####cp            pc####
#######s \    / s#######
########m \  / m########
#########h \/ h#########
########################
o######################o
 f####################f
  i##################i
    j##############j
      n##########n
    qa############aq
   e################e
  l##################l
  #########  #########
  #######br  rb#######
  ######g      g######
  d####k        k####d
