{"firm":{"plots":[{"stretch":"teeth","account":{"old_chart":{"rod":"league","steps":2,"gap":34210},"entries":[{"report":{"rod":"mile","steps":9,"gap":58136},"pay":214006},{"report":{"rod":"half_mile","steps":24,"gap":9470},"pay":141414},{"report":{"rod":"quarter_mile","steps":61,"gap":12070},"pay":208520},{"report":{"rod":"furlong","steps":148,"gap":1349},"pay":195199},{"report":{"rod":"half_furlong","steps":377,"gap":2445},"pay":321856},{"report":{"rod":"bolt","steps":1416,"gap":1307},"pay":544982},{"report":{"rod":"chain","steps":3099,"gap":708},"pay":414769},{"report":{"rod":"half_chain","steps":7723,"gap":97},"pay":603289},{"report":{"rod":"perch","steps":19246,"gap":165},"pay":752468},{"report":{"rod":"fathom","steps":72876,"gap":52},"pay":1436251},{"report":{"rod":"yard","steps":180152,"gap":29},"pay":1238377},{"report":{"rod":"foot","steps":746602,"gap":9},"pay":2473732}],"record":8959233}},{"stretch":"gannet","account":{"old_chart":{"rod":"league","steps":1,"gap":161039},"entries":[{"report":{"rod":"mile","steps":6,"gap":51361},"pay":80402},{"report":{"rod":"half_mile","steps":16,"gap":13520},"pay":88879},{"report":{"rod":"quarter_mile","steps":37,"gap":6767},"pay":72447},{"report":{"rod":"furlong","steps":87,"gap":395},"pay":96588},{"report":{"rod":"half_furlong","steps":208,"gap":1823},"pay":136068},{"report":{"rod":"bolt","steps":733,"gap":780},"pay":230797},{"report":{"rod":"chain","steps":1536,"gap":52},"pay":160264},{"report":{"rod":"half_chain","steps":3583,"gap":58},"pay":202362},{"report":{"rod":"perch","steps":8407,"gap":167},"pay":245827},{"report":{"rod":"fathom","steps":29238,"gap":41},"pay":440424},{"report":{"rod":"yard","steps":68617,"gap":30},"pay":365065},{"report":{"rod":"foot","steps":263493,"gap":7},"pay":691681}],"record":3161923}},{"stretch":"loch","account":{"old_chart":{"rod":"league","steps":2,"gap":64329},"entries":[{"report":{"rod":"mile","steps":7,"gap":24346},"pay":23377},{"report":{"rod":"half_mile","steps":18,"gap":30115},"pay":132489},{"report":{"rod":"quarter_mile","steps":42,"gap":9318},"pay":74243},{"report":{"rod":"furlong","steps":96,"gap":6404},"pay":92126},{"report":{"rod":"half_furlong","steps":221,"gap":2187},"pay":110623},{"report":{"rod":"bolt","steps":700,"gap":70},"pay":130723},{"report":{"rod":"chain","steps":1331,"gap":71},"pay":46153},{"report":{"rod":"half_chain","steps":2738,"gap":260},"pay":30285},{"report":{"rod":"perch","steps":5568,"gap":72},"pay":18028},{"report":{"rod":"fathom","steps":15477,"gap":46},"pay":11854},{"report":{"rod":"yard","steps":31069,"gap":12},"pay":4106},{"report":{"rod":"foot","steps":93488,"gap":4},"pay":3364}],"record":1121860}},{"stretch":"marbles","account":{"old_chart":{"rod":"league","steps":1,"gap":116474},"entries":[{"report":{"rod":"mile","steps":4,"gap":57339},"pay":4225},{"report":{"rod":"half_mile","steps":10,"gap":3294},"pay":9315},{"report":{"rod":"quarter_mile","steps":20,"gap":6759},"pay":3465},{"report":{"rod":"furlong","steps":41,"gap":1604},"pay":2765},{"report":{"rod":"half_furlong","steps":84,"gap":3171},"pay":9487},{"report":{"rod":"bolt","steps":258,"gap":270},"pay":35979},{"report":{"rod":"chain","steps":550,"gap":615},"pay":64425},{"report":{"rod":"half_chain","steps":1357,"gap":124},"pay":101281},{"report":{"rod":"perch","steps":3390,"gap":189},"pay":133913},{"report":{"rod":"fathom","steps":12844,"gap":65},"pay":253424},{"report":{"rod":"yard","steps":31846,"gap":6},"pay":221629},{"report":{"rod":"foot","steps":131982,"gap":6},"pay":437328}],"record":1583790}},{"stretch":"wreckers","account":{"old_chart":{"rod":"league","steps":2,"gap":112050},"entries":[{"report":{"rod":"mile","steps":11,"gap":6643},"pay":211393},{"report":{"rod":"half_mile","steps":23,"gap":7328},"pay":32365},{"report":{"rod":"quarter_mile","steps":61,"gap":6703},"pay":236975},{"report":{"rod":"furlong","steps":154,"gap":3507},"pay":250244},{"report":{"rod":"half_furlong","steps":379,"gap":3653},"pay":281306},{"report":{"rod":"bolt","steps":1444,"gap":1091},"pay":575958},{"report":{"rod":"chain","steps":3173,"gap":181},"pay":432746},{"report":{"rod":"half_chain","steps":7844,"gap":180},"pay":593207},{"report":{"rod":"perch","steps":19521,"gap":173},"pay":758927},{"report":{"rod":"fathom","steps":73879,"gap":39},"pay":1453996},{"report":{"rod":"yard","steps":182838,"gap":25},"pay":1262866}],"record":6582193},"job":{"stet_version":2,"walk":{"rod":"foot","peg":{"mark":226968150736896,"point":{"x":447266.66983282374,"y":-167610.99495302414}},"steps":604800},"party":[],"effort":0}},{"stretch":"strand","account":{"old_chart":{"rod":"league","steps":1,"gap":112623},"entries":[{"report":{"rod":"mile","steps":4,"gap":52394},"pay":3131},{"report":{"rod":"half_mile","steps":9,"gap":23406},"pay":2692},{"report":{"rod":"quarter_mile","steps":19,"gap":9168},"pay":1602},{"report":{"rod":"furlong","steps":39,"gap":1998},"pay":750},{"report":{"rod":"half_furlong","steps":78,"gap":2682},"pay":684},{"report":{"rod":"bolt","steps":216,"gap":1172},"pay":650},{"report":{"rod":"chain","steps":394,"gap":298},"pay":134},{"report":{"rod":"half_chain","steps":789,"gap":50},"pay":148},{"report":{"rod":"perch","steps":1578,"gap":151},"pay":101},{"report":{"rod":"fathom","steps":4342,"gap":50},"pay":79},{"report":{"rod":"yard","steps":8686,"gap":31},"pay":53},{"report":{"rod":"foot","steps":26066,"gap":2},"pay":67}],"record":312794}},{"stretch":"saltings","account":{"old_chart":{"rod":"league","steps":1,"gap":106432},"entries":[{"report":{"rod":"mile","steps":4,"gap":46389},"pay":3317},{"report":{"rod":"half_mile","steps":10,"gap":15628},"pay":32599},{"report":{"rod":"quarter_mile","steps":24,"gap":1102},"pay":48834},{"report":{"rod":"furlong","steps":61,"gap":5950},"pay":107808},{"report":{"rod":"half_furlong","steps":148,"gap":2890},"pay":99900},{"report":{"rod":"bolt","steps":505,"gap":18},"pay":138248},{"report":{"rod":"chain","steps":1044,"gap":21},"pay":99651},{"report":{"rod":"half_chain","steps":2353,"gap":389},"pay":105308},{"report":{"rod":"perch","steps":5128,"gap":165},"pay":83332},{"report":{"rod":"fathom","steps":15105,"gap":59},"pay":72110},{"report":{"rod":"yard","steps":30881,"gap":26},"pay":24123},{"report":{"rod":"foot","steps":94293,"gap":5},"pay":19779}],"record":1131521}},{"stretch":"sands","account":{"old_chart":{"rod":"league","steps":1,"gap":88276},"entries":[{"report":{"rod":"mile","steps":4,"gap":28534},"pay":3618},{"report":{"rod":"half_mile","steps":9,"gap":729},"pay":3875},{"report":{"rod":"quarter_mile","steps":18,"gap":1531},"pay":802},{"report":{"rod":"furlong","steps":36,"gap":2242},"pay":711},{"report":{"rod":"half_furlong","steps":72,"gap":3051},"pay":809},{"report":{"rod":"bolt","steps":200,"gap":584},"pay":413},{"report":{"rod":"chain","steps":364,"gap":418},"pay":122},{"report":{"rod":"half_chain","steps":729,"gap":113},"pay":91},{"report":{"rod":"perch","steps":1458,"gap":191},"pay":78},{"report":{"rod":"fathom","steps":4013,"gap":17},"pay":78},{"report":{"rod":"yard","steps":8027,"gap":19},"pay":38},{"report":{"rod":"foot","steps":24087,"gap":7},"pay":60}],"record":289051}},{"stretch":"stair","account":{"old_chart":{"rod":"league","steps":1,"gap":177526},"entries":[{"report":{"rod":"mile","steps":6,"gap":62117},"pay":74671},{"report":{"rod":"half_mile","steps":17,"gap":10371},"pay":106654},{"report":{"rod":"quarter_mile","steps":39,"gap":419},"pay":69248},{"report":{"rod":"furlong","steps":91,"gap":3594},"pay":106135},{"report":{"rod":"half_furlong","steps":213,"gap":3264},"pay":122430},{"report":{"rod":"bolt","steps":739,"gap":516},"pay":217932},{"report":{"rod":"chain","steps":1540,"gap":583},"pay":155587},{"report":{"rod":"half_chain","steps":3650,"gap":95},"pay":225232},{"report":{"rod":"perch","steps":8574,"gap":137},"pay":252294},{"report":{"rod":"fathom","steps":29797,"gap":15},"pay":447610},{"report":{"rod":"yard","steps":69958,"gap":9},"pay":373098},{"report":{"rod":"foot","steps":268590,"gap":7},"pay":704590}],"record":3223087}},{"stretch":"rattle","account":{"old_chart":{"rod":"league","steps":1,"gap":158591},"entries":[{"report":{"rod":"mile","steps":5,"gap":34214},"pay":2343},{"report":{"rod":"half_mile","steps":11,"gap":17367},"pay":14833},{"report":{"rod":"quarter_mile","steps":23,"gap":5376},"pay":3849},{"report":{"rod":"furlong","steps":47,"gap":6177},"pay":8721},{"report":{"rod":"half_furlong","steps":96,"gap":3515},"pay":5258},{"report":{"rod":"bolt","steps":270,"gap":947},"pay":6072},{"report":{"rod":"chain","steps":497,"gap":364},"pay":4241},{"report":{"rod":"half_chain","steps":1003,"gap":372},"pay":3572},{"report":{"rod":"perch","steps":2031,"gap":30},"pay":4608},{"report":{"rod":"fathom","steps":5672,"gap":33},"pay":6249},{"report":{"rod":"yard","steps":11482,"gap":31},"pay":4966},{"report":{"rod":"foot","steps":35103,"gap":5},"pay":7858}],"record":421241}}],"outfit":{"rod":"foot","surveyor":"benoit","kit":"steam","has_clerk":true},"purse":4473703,"spent":18710400},"clock":1803891600000,"is_clerk_on_duty":true}
