b##  ##b
########
########
c######
  a##a
   ##

c##  ##
########
########
b######b
 a####a
  ####
   ##

 ##a  a##
####bb####
##########
c########c
 d######
   ####
    ##

 ##b  b##
####cc####
##########
a########a
d########
  ######
   ####
    ##

 ##c  c##
####dd####
##########
##########
b########b
ea######ae
 f######
   ####
    ##

 a###  ###a
############
############
b##########b
c##########
  ########
   ######
    ####
     ##

 c##d  d##c
b####  ####b
############
############
a##########a
h##########
 e########e
  f######f
   g####g
     ##

 d##f  f##d
g####  ####g
############
############
############
b##########b
h##########h
 e########e
  c######c
   a####a
   i####
     ##

 d##bi   b##d
c#####  #####c
##############
##############
##############
a############a
 ############
 e##########e
  f########f
   g######g
    h####h
      ##

 e###    ###e
g#####  #####g
a#####  #####a
##############
##############
##############
f############f
h############h
 d##########d
  c########c
   b######b
    ######
    i####
      ##

 k###c    c###
j#####a  a#####j
b######  ######b
################
################
################
d##############d
 ##############
 e############e
  f##########f
   g########g
    h######h
     i####i
       ##

 la##g    g##a
k#####d  d#####k
e######  ######e
################
################
################
################
f##############f
 ##############
 h############h
  c##########c
   b########b
    ########
    j######j
     i####i
       ##

 ma###k    k###a
l######d  d######l
b#######  #######b
##################
##################
##################
##################
c################c
 ################
 j##############j
  i############i
   h##########h
    g########g
     f######f
      e####e
        ##

  l###bp     b###l
 e######n  n######e
m########  ########m
a########  ########a
####################
####################
####################
c##################c
o##################o
 k################k
  d##############d
   f############f
    g##########g
     h########h
      i######i
       j####j
         ##

  j###c      c###j
 g#####a    a#####g
m#######d  d#######m
b########  ########b
####################
####################
####################
####################
e##################e
 ##################
 f################f
  ################
   ##############
   n############
    l##########l
     k########k
      i######i
       h####h
         ##

   ####i      i####
 k#######    #######k
 ########h  h########
##########  ##########
######################
######################
######################
######################
g####################g
 ####################
 j##################j
  ##################
   a##############a
    b############b
     c##########c
      d########d
       e######e
        f####f
          ##
