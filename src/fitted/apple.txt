    /
## /##
######
######
######
a####a
b####

     /
a## /##
########
########
########
 ######

     /
d## /##
########
########
a######a
b######b
 ##cc##

     /
 ## /##
########
########
########
a######a
c######
 ##bb##

     /
 ## /##
a######a
########
########
########
b######
 ######
 ##  ##

      /
 a## /##a
 ########
##########
##########
##########
 ########
 b##  ##

      /
 b## /##b
d########d
##########
##########
a########a
e########
 c######c
  ##  ##

      /
 a## /##a
c########c
##########
##########
##########
b########b
 ########
 d######d
 e##  ##

       /
  b## /##b
 ##########
############
############
a##########a
e##########e
 c########c
 f########
  d##  ##d

  ##   /##
e#### /####e
a##########a
############
############
############
c##########c
f##########
 d########d
  b##  ##b

  ##   /##
e#### /####
a##########a
############
############
############
############
c##########c
 ##########
 d########d
  b##  ##b

  ##   /##
f#### /####f
c##########c
############
############
############
############
a##########a
d##########d
g##########g
he########e
  b##  ##b

  e##   /##e
ja#### /####aj
f############f
##############
##############
##############
##############
d############d
h############h
kb##########b
 i##########i
  g##c  c##g

         /
  g##   /##g
 d#### /####d
i############i
b############b
##############
##############
##############
##############
c############c
h############h
k############k
 f##########f
 la########a
  j##e  e##j

          /
  i##a   /a##i
 e##### /#####e
k##############k
c##############c
################
################
################
################
b##############b
j##############j
l##############l
 h############h
  g##########g
  md##f  f##d

          /
  k##d   /d##k
 i####c /c####i
n##############n
g##############g
################
################
################
################
################
a##############a
h##############h
m##############m
 b############b
 l############l
  j##########j
  oe##f  f##e

           /
  lb##e   /e##b
 i#####d /d#####i
 ################
f################f
##################
##################
##################
##################
##################
a################a
h################h
 ################
 c##############c
  ##############
  k############k
   j###g  g###j

            /
   e##     /##e
 ka####   /####ak
 b###### /######b
j################j
c################c
##################
##################
##################
##################
##################
##################
f################f
l################
 ################
 i##############i
  d############d
   #####  #####
   h###g  g###h

            /
   e###h   /h###e
 k######d /d######k
 ##################
i##################i
####################
####################
####################
####################
####################
####################
b##################b
j##################j
 ##################
 f################f
  c##############c
   a############a
    ####g  g####
