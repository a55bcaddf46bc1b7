b##  ##b
########
########
c######
  a##a
   ##

c##  ##
########
########
b######b
 a####a
  ####
   ##

 ##a  a##
####bb####
##########
c########c
 d######
   ####
    ##

 ##b  b##
####cc####
##########
a########a
d########
  ######
   ####
    ##

 ##c  c##
####dd####
##########
##########
b########b
ea######a
  ######
   ####
    ##

 ###b  b###
#####cc#####
############
a##########a
d##########
  ########
   ######
    ####
     ##

 ###d  d###
#####  #####
############
a##########a
c##########c
eb########b
  ########
   ######
    ####
     ##

 b##e  e##b
c####  ####c
############
############
############
d##########d
 a########a
  ########
  g######
   f####f
     ##

 e###h  h###e
d#####  #####d
##############
##############
##############
g############g
 a##########a
 ib########b
   c######c
    f####f
      ##

 e##c    c##e
f#####  #####f
######  ######
##############
##############
##############
d############d
 b##########b
  a########a
  i########
   h######h
    g####g
      ##

 i###cj   c###i
h######  ######h
#######  #######
################
################
################
g##############g
 a############a
  b##########b
   d########d
    e######e
     f####f
       ##

  b##f    f##b
k#####e  e#####
d######  ######d
################
################
################
a##############a
g##############g
 c############c
  ############
   ##########
   j########j
    i######i
     h####h
       ##

  a###i    i###a
k######g  g######
c#######  #######c
##################
##################
##################
##################
j################j
 d##############d
  ##############
   b##########b
    e########e
     f######f
      h####h
        ##

  e###j    j###e
 b#####g  g#####b
f#######  #######f
########  ########
##################
##################
##################
c################c
l################
 d##############d
  a############a
   ############
    ##########
    k########k
     i######i
      h####h
        ##

  i####m     ####i
 b######k  k######b
j########  ########j
#########  #########
####################
####################
####################
####################
l##################l
 h################h
  a##############a
   c############c
    d##########d
     e########e
      f######f
       g####g
         ##

  j###c      c###j
 g#####a    a#####g
m#######d  d#######m
b########  ########b
####################
####################
####################
####################
e##################e
 ##################
 f################f
  ################
   ##############
   n############
    l##########l
     k########k
      i######i
       h####h
         ##

   ####i      i####
 k#######    #######k
 ########h  h########
##########  ##########
######################
######################
######################
######################
g####################g
 ####################
 j##################j
  ##################
   a##############a
    b############b
     c##########c
      d########d
       e######e
        f####f
          ##
