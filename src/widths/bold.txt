31 '
35  ijl
37 /\|
38 IJ
40 ,.
42 :;‘
44 -f
45 ҈҉’
46 !()[]
48 t
50 _`r
53 "*
59 ?z
60 cs
64 L
65 x
66 vy
67 k
68 ae“
69 EFo
70 $0123456789”
71 T
72 bdghnpqu{}
73 SYZ
75 µÝÞßñùúûüþďđĝğġģĥĲńņňŋŚŜŞŠŤũūŭůűųŶŸŹŻŽƀƃƅƆƇƌƞƥƧƬưƵƿǔǖǘǚǜǥǧǵǹȕȗȘȟȤȲȻɎɑɒɓɖɞɡɥɦɧɲɴʏʚʞͷΖΡΥΫήβη
75 κμρϒϔϗϚϞϰϱϷϸϹϻϼϾЄЅЗРСЭийлрцђћѝѣҀҎҏҘҪҮҰһӞӣӥӬԓԛႡႵႿჅტᴎᴝᴫᵆᵷᵽḃḅḇḈḋḍḏḑḓḡḣḥḧḩḫṅṇṉṋṔṕṖṗṠṢṤṦṨṳṵṷṹṻẎ
75 ẐẒẔẖụủứừửữựỲỴỶỸἠἡἢἣἤἥἦἧἼἽὴήᾐᾑᾒᾓᾔᾕᾖᾗῂῃῄῆῇῤῥῨῩ„‸ℂℎℏℙ℟ℰℶℽⅆⅭⅾↃↅ∊∍∑∝⋴⋷⋼⋾⌂⍴⎧⎨⎩⎪⎫⎬⎭␢␣☥☬♀♁♰⚲⚳⚴⚵⚷⚸⛢
75 ⟪⟫ⱣⱨⱫⱾⱿⴆⴤꙄꚕꜧꝐꝑꝗꝤꝥꝦꝧꞃꞡꞥꞨꟼﬁﬂ𝕊𝕐𝕒𝕓𝕕𝕘𝕙𝕟𝕡𝕢𝕦𝗖𝗣𝗦𝗬𝗭𝗯𝗱𝗴𝗵𝗻𝗽𝗾𝘂𝝛𝝦𝝪𝝱𝝶𝝹𝝻𝞀𝞌𝞎
76 CP
77 B
78 AKRVX
80 ÀÁÂÃÄÅÇĀĂĄĆĈĊČħĶŔŖŘƂƄƋƔƘƤƦƳƴƷƸƼǍǞǠǨǮǷǺȀȂȐȒȦȺɁɃɅɋɌɗɠɳɸʊʠʧʫʯΆΑΒΔΚΛΧπσφψϏϕЎАБВУХЬЯъҌҚҲӃӐӒӠӮӰӲ
80 ӼӾԀႥႦႮᴪḀḂḄḆḰḲḴṘṚṜṞṼṾẊẌẠẢẤẦẨẪẬẮẰẲẴẶἈἉἘἙἺἻᾈᾉᾸᾹΆᾼ℣ℤℨKÅℵℼ⅁⅄ⅤⅩ∀∏∐⊓⊔⏥▀▁▂▃▄▅▆▇█▉▊▋▌▍▎▏▐░▒▓▔▕▖▗▘▙▚
80 ▛▜▝▞▟▰▱▲△▶▷►▻▼▽◀◁◄◅◆◇◈◠◡◢◣◤◥◬◭◮◸◹◺◿☧♱⦃⦄⬖⬗⬘⬙ⱤⱩⱯⱱⱷꚋꞑꞢꞦ𝔸𝔹𝕂𝕍𝗔𝗕𝗞𝗥𝗩𝗫𝝖𝝗𝝙𝝟𝝠𝝬𝝿𝞂𝞅𝞇𝞍
82 U
83 G
84 #+<=>DHN^~
85 ¬±ÐÑ×ÙÚÛÜ÷ĎĐĜĞĠĢĤŃŅŇŊŨŪŬŮŰŲƁƉƏƓƝƯƲǓǕǗǙǛǤǦǴǸȔȖȞȠȢɄɝɮͳͶΈΗΝΠΨЌЍЏИЙКЛНПЧдмѢѥѧҋҔҜҞҡңҶҸҺҽҿӆӇӊӋӘӚ
85 ӢӤӴԆԌԏԒԞԥႣႪႺჀდთორღᴁᴍḊḌḎḐḒḠḢḤḦḨḪṄṆṈṊṲṴṶṸṺỤỦỨỪỬỮỰἎᾎΈῌῬ‿⁀⁈⁉⁐⁔⁕⁗⁘⁙⁜ℕℜℝℭℱ⅀ⅅⅮↁ←↑→↓↔↕↖↗↘↙↚↛↜↝↞↟↠↡
85 ↢↣↤↥↦↧↨↩↪↫↬↭↮↯↰↱↲↳↴↵↶↷↸↹↺↻↼↽↾↿⇀⇁⇂⇃⇄⇅⇆⇇⇈⇉⇊⇋⇌⇍⇎⇏⇐⇑⇒⇓⇔⇕⇖⇗⇘⇙⇚⇛⇜⇝⇞⇟⇠⇡⇢⇣⇤⇥⇦⇧⇨⇩⇪⇫⇬⇭⇮⇯⇰⇱⇲⇳⇴⇵⇶⇷⇸⇹⇺⇻
85 ⇼⇽⇾⇿−∓∗∞∟∢∧∨∩∪∸∹∺∻∼∽∾∿≁≂≃≄≅≆≇≈≉≊≋≌≍≎≏≐≑≒≓≖≗≘≙≚≛≜≝≞≟≠≡≢≣≤≥≦≧≨≩≭≮≯≰≱≲≳≴≵≶≷≸≹≺≻≼≽≾≿⊀⊁⊂⊃⊄⊅⊆⊇⊈⊉
85 ⊊⊋⊌⊍⊎⊏⊐⊑⊒⊕⊖⊗⊘⊙⊚⊛⊜⊝⊞⊟⊠⊡⊰⊱⊲⊳⊴⊵⊸⊹⊻⊼⊽⊾⊿⋀⋁⋂⋃⋇⋍⋎⋏⋐⋑⋒⋓⋔⋕⋖⋗⋚⋛⋜⋝⋞⋟⋠⋡⋢⋣⋤⋥⋦⋧⋨⋩⋪⋫⋬⋭⌃⌄⌅⌆⌌⌍⌎⌏⌐⌙⏎①②③④⑤⑥⑦⑧
85 ⑨⑩◘◻◼⚦⚧⚨⚩⚬⚭⚮⚯⚰⚱⚶⛀⛁⛂⛃✁✂✃✄✆✇✈✉✌✍✎✏✐✑✒✓✔✕✖✗✘✙✚✛✜✝✞✟✠✡✢✣✤✥✦✧✩✪✫✬✭✮✯✰✱✲✳✴✵✶✷✸✹✺✻✼✽✾✿❀❁❂❃❄❅❆❇❈❉❊
85 ❋❘❙❚❡❢❣❤❥❦❧❨❩❪❫❬❭❮❯❰❱❲❳❴❵❶❷❸❹❺❻❼❽❾❿➀➁➂➃➄➅➆➇➈➉➊➋➌➍➎➏➐➑➒➓➔➘➙➚➛➜➝➞➟➠➡➢➣➤➥➦➧➨➩➪➫➬➭➮➯➱➲➳➴➵➶➷➸➹➺
85 ➻➼➽➾⟰⟱⟲⟳⤆⤇⤊⤋⥀⥁⧎⧺⧻⨯⩪⩫⩽⩾⩿⪀⪁⪂⪃⪄⪅⪆⪇⪈⪉⪊⪋⪌⪍⪎⪏⪐⪑⪒⪓⪔⪕⪖⪗⪘⪙⪚⪛⪜⪝⪞⪟⪠⪮⪯⪰⪱⪲⪳⪴⪵⪶⪷⪸⪹⪺⫹⫺⬀⬁⬂⬃⬄⬅⬆⬇⬈⬉⬊⬋⬌⬍⬎⬏⬐⬑⸟
85 ꚔꜦꝆꝋꞂꞍꞠꞤﬀﬅ𝔻𝔾𝕌𝕏𝗗𝗚𝗛𝗡𝗨𝝜𝝢𝝥𝝭🁢🁣🁤🁥🁦🁧🁨🁩🁪🁫🁬🁭🁮🁯🁰🁱🁲🁳🁴🁵🁶🁷🁸🁹🁺🁻🁼🁽🁾🁿🂀🂁🂂🂃🂄🂅🂆🂇🂈🂉🂊🂋🂌🂍🂎🂏🂐🂑🂒🂓
86 OQ
88 &
90 ÒÓÔÕÖØŌŎŐƊƟƠƱǑǪǬǾȌȎȡȪȬȮȰȵɊɚʘʪΌΏΘΟΦΩωώϖϘϴЂЋДОѡѪѲѴѶѻѿҥҩӦӨӪԃԚႠႫႭႳႴႻფჶṌṎṐṒẞỌỎỐỒỔỖỘỚỜỞỠỢἏὈὠὡὢὣὤ
90 ὥὦὧὼώᾏᾠᾡᾢᾣᾤᾥᾦᾧᾺῲῳῴῶῷΌΏῼ⁛₴℄ℍℒℚ℞Ω℧℮ℿ⅋ⅲ∅∈∉∋∌∠∡⋳⋵⋶⋸⋹⋻⋽⋿⌬⍵⍽⎔⏣◉○◌◍◎●◐◑◒◓◔◕◴◵◶◷☀☂☃☄★☆☈☉☊☋☐☑☒☖☗☘☙☚
90 ☛☜☞☠☡☢☣☩☪☫☭☮☯☸☼☽☾♂♃♄♅♆♇♔♕♖♗♘♙♚♛♜♝♞♟♠♡♢♣♤♥♦♧♨♫♬♲♳♴♵♶♷♸♹♺♻♼♽♾⚀⚁⚂⚃⚄⚅⚆⚇⚈⚉⚐⚑⚒⚔⚖⚗⚘⚙⚚⚛⚜⚞⚟⚠❍❏❐❑❒❖⬟
90 ⬠⬡⬢⬣⭓⭔ⱭⱰⴏꙨꙫꜩꝖꞪ𝕆𝗢𝗤𝝝𝝤𝝧𝝫𝝮𝞈𝞏
93 w
95 ŵƣɶʉʍʨϠЦЪыӎӹԅԎԝႧႰᴞᴡẁẃẅẇẉẘἌἨὉὙὨᾌᾘᾨῈ₠₪ℌℛℬ℺Ⅲ∬⊢⊣⊤⊥⊨⊩⊪⊫⊬⊭⊮⊯⌘⏏■□▢▣▤▥▦▧▨▩▬▭◧◨◩◪◫◰◱◲◳⚥⬒⬓⬔⬕⬚ꙣꙥꜹꜻꜽꝊꝒ
95 ꝓꞐ𝕨𝘄
100 @M©®ĦŉǈʦΎΜϓϺМФжфюљњѦҊҗҢҨӂӅӉӝԗԤḾṀṂỺἍἩὩᾍᾙᾩΎ  —―…※⁓℔℗™Ⅿⅳⅵⅸⅺ∯⊶⊷⋈⋉⋊⋋⋌⋮⋯⋰⋱◙◚◛☁⧑⧒⧓⧔⧕⨀⨁⨂ⱧⱮꙕꙗꙧꙮꚊꟽ𝗠𝝡
101 %
105 m¼½¾æƕƜǇǣǽɯɰɱʩͲΉЫѤѭѹҠҧҵҼҾӕӸԉԋԙԣᴂḿṁṃἊἋἜὟὮᾊᾋᾮΉῪ⁂⁇₥℠⅐⅑⅓⅔⅕⅖⅗⅘⅙⅚⅛⅜⅝⅞ⅿ↉≪≫☍☹☺☻⚢⧏⧐ⴅⴇⴊⴍⴐⴓⴔⴕⴜⴠⴥꙑꙪꜨꜼﬆ
105 𝕄𝗺🂠🂡🂢🂣🂤🂥🂦🂧🂨🂩🂪🂫🂬🂭🂮🂱🂲🂳🂴🂵🂶🂷🂸🂹🂺🂻🂼🂽🂾🃁🃂🃃🃄🃅🃆🃇🃈🃉🃊🃋🃌🃍🃎🃑🃒🃓🃔🃕🃖🃗🃘🃙🃚🃛🃜🃝🃞🃟
110 ÆœƢǌǢǼȸȹшѠѰѱѺѾӔԕԖԘԡლᴔἚἛἝἮἯὌὍὬὯᾞᾟᾬᾯῊῸῺ℅℉ℋⅣⅥ≔≕⚣ⱳꙖꙢꙤꜳꜵꜷꜸꜺꟺ𝕎
111 W
115 ŴЊщѩѸҤҴӍԄԜẀẂẄẆẈὭᾭ₩℀℆ⅨⅪ◯⬤ꙭꚙꝏﬃﬄ�𝕞𝗪
120 ŒǋʣʥЉЮѽԂἬὛὝᾜ℁ℳ⋲⋺⌤⌥⌧⎇⚤⟴ꙍꙔ
125 ǊʤЖШѬҖӁӜԈἫἭὊὋὪᾛᾝᾪ₨℃№ⅶⅻ☎ⱲꙐꜶ
130 ǆǳǶҦԊԔԠԢἪὫᾚᾫ℡ↀↂ∭☏ꙦꜴ
135 Щ℻∰Ꜳꟿ
140 Ѩ₯Ⅶ🀰🀱🀲🀳🀴🀵🀶🀷🀸🀹🀺🀻🀼🀽🀾🀿🁀🁁🁂🁃🁄🁅🁆🁇🁈🁉🁊🁋🁌🁍🁎🁏🁐🁑🁒🁓🁔🁕🁖🁗🁘🁙🁚🁛🁜🁝🁞🁟🁠🁡
145 ǅǲѼ‰Ⅻ⋘⋙⌦⌨⌫⟵⟶⟷⟸⟹⟺⟻⟼⟽⟾⟿ꙌꙬꚘꝎ
150 ⅒ⅷ
155 ₧
160 ǄǱ
165 😴
170 Ⅷ⨌
190 ‱
