    ####
  a#####
 b######
 ######
 #####a
 ####
/

    d###
   a####
  b#####
 e#####c
 c#####
 #####b
 ####a
 ###d
/

     ca##
   d#####
  f######
  ######b
 e######e
 b######
 ######
 #####d
 ##ac
/

     ge####
    d######
   b#######
  a#######c
 f########f
 c#######a
 #######b
 ######d
 ####e
/

      eb###
    d######
   f#######
  g########
  a#######c
  ########
 c#######a
 ########
 #######f
 ######d
 ###be
/

      hf####
     d######
    a#######
   c########
  e########b
  #########g
 g#########
 b########e
 ########c
 #######a
 ######d
 ####f
/

        d####
     gb######
    f########
   h#########
   #########a
  c#########e
  ##########
 e#########c
 a#########
 #########
 ########f
 ######bg
 ####d
/

        ic####
      g#######
     b########
    d#########
   e##########
  h##########f
  a##########j
  ##########a
 f##########h
 ##########e
 #########d
 ########b
 #######g
 ####ci
/

          fb####
        d#######
      g#########
     h##########
    i###########
    ###########c
   e###########
   a##########a
   ###########e
  c###########
  ###########
  ##########h
  #########g
  #######d
  ####bf
 /
/

           h#####
        jd#######
       a#########
      c##########
     e###########
    f###########b
   k############i
   g############
   ############g
  i############
  b###########f
  ###########e
  ##########c
  #########a
  #######dj
  #####h
 /
/

            e#####
         gc#######
       h##########
      j###########
     k############
     ############b
    a############f
   i#############
   d############d
   #############i
  f############a
  b############
  ############
  ###########j
  ##########h
  #######cg
  #####e
 /
/

            kb#####
          i########
        d##########
       c###########
      e############
     f#############
    g#############h
    ##############l
   j#############a
   a#############j
   ##############
  h#############g
  #############f
  ############e
  ###########c
  ##########d
  ########i
  #####bk
 /
/

             ha#####
           f########
        ic##########
       j############
      k#############
      ##############
     ##############e
    d##############l
    ##############b
   g##############g
   b##############
   ##############d
  e##############
  ##############
  #############k
  ############j
  ##########ci
  ########f
  #####ah
 /
/

              h######
           mb########
         j###########
        d############
       e#############
      f##############
     i##############c
    k###############l
    a###############
   n###############g
   g###############
   ###############a
  l###############k
  c##############i
  ##############f
  #############e
  ############d
  ###########j
  ########bm
  ######h
 /
/

              le######
            ib########
          f###########
        k#############
       m##############
       ###############
      ###############c
     a###############h
    g################
    ################d
   j################j
   d################
   ################g
  h###############a
  c###############
  ###############
  ##############m
  #############k
  ###########f
  ########bi
  ######el
 /
/
