{"revision":519,"farm":{"tree":{"waits":[0,0,0,0,0,0,0,0,0,0,0,0,0,0,0,0,0,0,0,0,0,0,0,0],"picked":51},"worms":[{"name":{"family":"miso","generation":2},"at":{"x":462,"y":508},"stage":"egg","timer":875,"molts":0,"meals":[],"eaten":0},{"name":{"family":"pip","generation":1},"at":{"x":574,"y":524},"stage":"eating","timer":992,"molts":1,"meals":[{"dye":"plain","is_lean":false}],"eaten":1},{"name":{"family":"juno","generation":2},"at":{"x":650,"y":480},"stage":"egg","timer":3242,"molts":0,"meals":[],"eaten":0},{"name":{"family":"tansy","generation":1},"at":{"x":768,"y":566},"stage":"eating","timer":951,"molts":2,"meals":[{"dye":"dusk","is_lean":false},{"dye":"dusk","is_lean":false},{"dye":"dusk","is_lean":false},{"dye":"rain","is_lean":false},{"dye":"rain","is_lean":false}],"eaten":5},{"name":{"family":"bao","generation":2},"at":{"x":838,"y":508},"stage":"egg","timer":293,"molts":0,"meals":[],"eaten":0}],"frame":{"twigs":[{"from":{"x":600,"y":75},"to":{"x":700,"y":185}},{"from":{"x":703,"y":79},"to":{"x":597,"y":181}},{"from":{"x":406,"y":318},"to":{"x":542,"y":258}},{"from":{"x":402,"y":270},"to":{"x":546,"y":306}},{"from":{"x":776,"y":233},"to":{"x":876,"y":343}},{"from":{"x":879,"y":237},"to":{"x":773,"y":339}}]},"cocoons":[{"spinner":{"family":"miso","generation":1},"corner":{"at":{"x":474,"y":288},"anchors":[{"x":430,"y":307},{"x":518,"y":269},{"x":427,"y":276},{"x":521,"y":300}],"cocoons":0},"shape":"sheet","eights":[{"dye":"plain","meters":5},{"dye":"plain","meters":5},{"dye":"plain","meters":6},{"dye":"plain","meters":6},{"dye":"plain","meters":5},{"dye":"plain","meters":5},{"dye":"plain","meters":4},{"dye":"plain","meters":4},{"dye":"plain","meters":5},{"dye":"plain","meters":5},{"dye":"plain","meters":6},{"dye":"plain","meters":6},{"dye":"plain","meters":5},{"dye":"plain","meters":5},{"dye":"plain","meters":4},{"dye":"plain","meters":4},{"dye":"plain","meters":5},{"dye":"plain","meters":5},{"dye":"plain","meters":6},{"dye":"plain","meters":6},{"dye":"plain","meters":5},{"dye":"plain","meters":5},{"dye":"plain","meters":4},{"dye":"plain","meters":4},{"dye":"plain","meters":5},{"dye":"plain","meters":5},{"dye":"plain","meters":6},{"dye":"plain","meters":6},{"dye":"rain","meters":5},{"dye":"rain","meters":5},{"dye":"rain","meters":4},{"dye":"rain","meters":4},{"dye":"rain","meters":5},{"dye":"rain","meters":5},{"dye":"rain","meters":6},{"dye":"rain","meters":6},{"dye":"rain","meters":5},{"dye":"rain","meters":5},{"dye":"rain","meters":4},{"dye":"rain","meters":4},{"dye":"rain","meters":5},{"dye":"rain","meters":5},{"dye":"rain","meters":6},{"dye":"rain","meters":6},{"dye":"rain","meters":5},{"dye":"rain","meters":5},{"dye":"rain","meters":4},{"dye":"rain","meters":4},{"dye":"rain","meters":5},{"dye":"rain","meters":5},{"dye":"rain","meters":6},{"dye":"rain","meters":6},{"dye":"rain","meters":5},{"dye":"rain","meters":5},{"dye":"rain","meters":4},{"dye":"rain","meters":4},{"dye":"rain","meters":5},{"dye":"rain","meters":5},{"dye":"rain","meters":6},{"dye":"rain","meters":6},{"dye":"rain","meters":5},{"dye":"rain","meters":5},{"dye":"rain","meters":4},{"dye":"rain","meters":4},{"dye":"rain","meters":5},{"dye":"rain","meters":5},{"dye":"rain","meters":6},{"dye":"rain","meters":6},{"dye":"rain","meters":5},{"dye":"rain","meters":5},{"dye":"plain","meters":4},{"dye":"plain","meters":4},{"dye":"plain","meters":5},{"dye":"plain","meters":5},{"dye":"plain","meters":6},{"dye":"plain","meters":6},{"dye":"plain","meters":5},{"dye":"plain","meters":5},{"dye":"plain","meters":4},{"dye":"plain","meters":4},{"dye":"plain","meters":5},{"dye":"plain","meters":5},{"dye":"plain","meters":6},{"dye":"plain","meters":6},{"dye":"jade","meters":5},{"dye":"jade","meters":5},{"dye":"jade","meters":4},{"dye":"jade","meters":4},{"dye":"jade","meters":5},{"dye":"jade","meters":5},{"dye":"jade","meters":6},{"dye":"jade","meters":6},{"dye":"jade","meters":5},{"dye":"jade","meters":5},{"dye":"jade","meters":4},{"dye":"jade","meters":4},{"dye":"jade","meters":5},{"dye":"jade","meters":5},{"dye":"jade","meters":6},{"dye":"jade","meters":6},{"dye":"jade","meters":5},{"dye":"jade","meters":5},{"dye":"jade","meters":4},{"dye":"jade","meters":4},{"dye":"jade","meters":5},{"dye":"jade","meters":5},{"dye":"jade","meters":6},{"dye":"jade","meters":6},{"dye":"jade","meters":5},{"dye":"jade","meters":5},{"dye":"jade","meters":4},{"dye":"jade","meters":4},{"dye":"jade","meters":5},{"dye":"jade","meters":5},{"dye":"jade","meters":6},{"dye":"jade","meters":6},{"dye":"jade","meters":5},{"dye":"jade","meters":5},{"dye":"jade","meters":4},{"dye":"jade","meters":4},{"dye":"jade","meters":5},{"dye":"jade","meters":5},{"dye":"jade","meters":6},{"dye":"jade","meters":6},{"dye":"jade","meters":5},{"dye":"jade","meters":5},{"dye":"plain","meters":4},{"dye":"plain","meters":4},{"dye":"plain","meters":5},{"dye":"plain","meters":5},{"dye":"plain","meters":6},{"dye":"plain","meters":6},{"dye":"plain","meters":5},{"dye":"plain","meters":5},{"dye":"plain","meters":4},{"dye":"plain","meters":4},{"dye":"plain","meters":5},{"dye":"plain","meters":5},{"dye":"plain","meters":6},{"dye":"plain","meters":6},{"dye":"rain","meters":5},{"dye":"rain","meters":5},{"dye":"rain","meters":4},{"dye":"rain","meters":4},{"dye":"rain","meters":5},{"dye":"rain","meters":5},{"dye":"rain","meters":6},{"dye":"rain","meters":6},{"dye":"rain","meters":5},{"dye":"rain","meters":5},{"dye":"rain","meters":4},{"dye":"rain","meters":4},{"dye":"rain","meters":5},{"dye":"rain","meters":5},{"dye":"rain","meters":6},{"dye":"rain","meters":6},{"dye":"rain","meters":5},{"dye":"rain","meters":5},{"dye":"rain","meters":4},{"dye":"rain","meters":4},{"dye":"rain","meters":5},{"dye":"rain","meters":5},{"dye":"rain","meters":6},{"dye":"rain","meters":6},{"dye":"rain","meters":5},{"dye":"rain","meters":5},{"dye":"rain","meters":4},{"dye":"rain","meters":4},{"dye":"rain","meters":5},{"dye":"rain","meters":5},{"dye":"rain","meters":6},{"dye":"rain","meters":6},{"dye":"rain","meters":5},{"dye":"rain","meters":5},{"dye":"rain","meters":4},{"dye":"rain","meters":4},{"dye":"rain","meters":5},{"dye":"rain","meters":5},{"dye":"rain","meters":6},{"dye":"rain","meters":6},{"dye":"rain","meters":5},{"dye":"rain","meters":5},{"dye":"honey","meters":4},{"dye":"honey","meters":4},{"dye":"honey","meters":5},{"dye":"honey","meters":5},{"dye":"honey","meters":6},{"dye":"honey","meters":6},{"dye":"honey","meters":5},{"dye":"honey","meters":5},{"dye":"honey","meters":4},{"dye":"honey","meters":4},{"dye":"honey","meters":5},{"dye":"honey","meters":5},{"dye":"honey","meters":6},{"dye":"honey","meters":6},{"dye":"honey","meters":5},{"dye":"honey","meters":5},{"dye":"honey","meters":4},{"dye":"honey","meters":4},{"dye":"honey","meters":5},{"dye":"honey","meters":5},{"dye":"honey","meters":6},{"dye":"honey","meters":6},{"dye":"honey","meters":5},{"dye":"honey","meters":5},{"dye":"honey","meters":4},{"dye":"honey","meters":4},{"dye":"honey","meters":5},{"dye":"honey","meters":5}],"unwound":0}],"skeins":[{"spinner":{"family":"juno","generation":1},"shape":"round","stripes":[{"dye":"honey","meters":189},{"dye":"ember","meters":105},{"dye":"rosehip","meters":161},{"dye":"dusk","meters":126},{"dye":"rain","meters":147},{"dye":"jade","meters":133}]},{"spinner":{"family":"bao","generation":1},"shape":"round","stripes":[{"dye":"rosehip","meters":170},{"dye":"plain","meters":121},{"dye":"rosehip","meters":101},{"dye":"honey","meters":168},{"dye":"ember","meters":168},{"dye":"rosehip","meters":122}]}],"cleared":[],"loom":{"cloths":[{"number":1,"piece":{"kind":"ribbon","weave":"tabby","warp":[{"skein":{"family":"bao","generation":1},"shape":"round","first":1,"last":300,"colors":[{"dye":"rosehip","meters":170},{"dye":"plain","meters":121},{"dye":"rosehip","meters":9}]}],"weft":[{"skein":{"family":"bao","generation":1},"shape":"round","first":301,"last":600,"colors":[{"dye":"rosehip","meters":92},{"dye":"honey","meters":168},{"dye":"ember","meters":40}]}]}}]}},"rescued_cloths":0}
