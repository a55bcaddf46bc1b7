28 '
30 IJ
32  ’
45 -
58 F
59 L
61 P
62 TY
64 E
66 KS
69 BVXZ
70 CR
72 A
74 U
75 NÀÁÂÃÄÑÙÚÛÜĀĂĄŃŅŇŊŨŪŬŮŰŲƁƆƘƝƲƳǓǕǗǙǛǸȔȖȠɄɮɷʛʠʪͶΈΝϽϿЌЍИЙКҚҜҞӢӤԞႡႵႿჅᴁᴝṄṆṈṊṲṴṶṸṺỤỦἎἏἘἙᾺΈℒℙℤℭℵℼ
75 ℽⅆↃⱱꜾꝒꞂꞤ𝔸𝔹𝔼𝕋𝕍𝕐𝕓𝕕𝕘𝕙𝕟𝕡𝕢𝕦𝖭𝖴
76 H
78 DG
79 OQ
80 ÐÒÓÔÕÖØĎĐĜĞĠĢĤŌŎŐƉƏƓƟƱǑǤǦǪǬǴǾȌȎȞȪȬȮȰɊɝʘʨΗΘΟΠΦΨΩϘϴЂЋЏДЛНОПЦѢѪѲѴѶҊҢӅӇӉӘӚӦӨӪԌԎԒԚԤႥႦႮორღᴍḊḌḎḐḒ
80 ḠḢḤḦḨḪṌṎṐṒẞỌỎỐỒỔỖỘỺἌὙℌℚℛℝΩℬℱⱧⱭⱰꙨꚊꜦꝖꞐꞠ𝔾𝕂𝕆𝖣𝖦𝖧𝖮𝖰
85 ƊǇȡȵɚʍʦʩΌΎΏϓЪႣႪႺჀდთფჶᴡἍἨἩὈὉὨὩῈῪΎΌΏℍℕℜℿⅅꝊꞪ𝔻𝕌𝕏𝗐
87 M
90 ƯɶͲΉΜϠϺМФЫѦѰҠҨӍӸԖႠႫႭႳႴႻḾṀṂỨỪỬỮỰἊἋἜὟΉⱮꙪꙮꜨꟽ𝖬
95 ĦƠƢǊѠѤѾҴҼҾႧႰᴞỚỜỞỠỢἝἮἯὌὬὮῊῸῺꟺ𝕨
99 W
100 ÆŴƜǢǼȸȹɰѸѺӔԄԜᴂẀẂẄẆẈἚἛὍὛὭὯℋꙖꜸꜺꜼ𝖶𝗆
105 ʣʥЊѬҤԂԘᴔἬὝꙐ𝕄
110 ŒʤЉЖШЩЮҖҦӁӜԈԠԢლἪἫἭὊὋὪὫℳꙔꙢꙤ
115 ǶԊⱲꜶ𝕎𝕞
120 ѨѼԔꙌꙦꟿ
125 ꜲꜴ
140 ꙬꚘꝎ
145 ǄǱ
