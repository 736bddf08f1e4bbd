{"firm":{"plots":[{"stretch":"teeth","account":{"old_chart":{"rod":"league","steps":2,"gap":34210},"entries":[{"report":{"rod":"mile","steps":9,"gap":58136},"pay":214006}],"record":628376}},{"stretch":"gannet","account":{"old_chart":{"rod":"league","steps":1,"gap":161039},"entries":[],"record":351119},"job":{"walk":{"rod":"mile","peg":{"mark":101990508003328,"point":{"x":-347986.7208572362,"y":-313461.0671717051}},"steps":2},"surveyor":"anning","effort":15000}},{"stretch":"loch","account":{"old_chart":{"rod":"league","steps":2,"gap":64329},"entries":[],"record":444489},"job":{"walk":{"rod":"mile","peg":{"mark":110763851120640,"point":{"x":4699.483553376941,"y":-477761.0069060901}},"steps":3},"surveyor":"pym","effort":45000}},{"stretch":"marbles","account":{"old_chart":{"rod":"league","steps":1,"gap":116474},"entries":[],"record":306554}},{"stretch":"wreckers","account":{"old_chart":{"rod":"league","steps":2,"gap":112050},"entries":[{"report":{"rod":"mile","steps":11,"gap":6643},"pay":211393}],"record":703603}},{"stretch":"strand","account":{"old_chart":{"rod":"league","steps":1,"gap":112623},"entries":[],"record":302703}},{"stretch":"saltings","account":{"old_chart":{"rod":"league","steps":1,"gap":106432},"entries":[],"record":296512}},{"stretch":"sands","account":{"old_chart":{"rod":"league","steps":1,"gap":88276},"entries":[],"record":278356}},{"stretch":"stair","account":{"old_chart":{"rod":"league","steps":1,"gap":177526},"entries":[],"record":367606},"job":{"walk":{"rod":"mile","peg":{"mark":140770103263232,"point":{"x":-166767.80071011625,"y":232161.700312329}},"steps":3},"effort":45000}},{"stretch":"rattle","account":{"old_chart":{"rod":"league","steps":1,"gap":158591},"entries":[],"record":348671}}],"outfit":{"rod":"mile","surveyor":"anning","kit":"shoes","has_clerk":false},"purse":338999,"spent":86400},"clock":1803891600000,"is_clerk_on_duty":true}
