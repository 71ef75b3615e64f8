{"tree":{"waits":[0,0,0,0,0,0,0,0,0,0,0,0,0,0,0,0,0,0,0,0,0,0,0,0],"picked":75},"worms":[{"name":{"family":"miso","generation":2},"at":{"x":462,"y":508},"stage":"egg","timer":2759,"molts":0,"meals":[],"eaten":0},{"name":{"family":"pip","generation":2},"at":{"x":566,"y":550},"stage":"egg","timer":350,"molts":0,"meals":[],"eaten":0},{"name":{"family":"juno","generation":2},"at":{"x":650,"y":480},"stage":"egg","timer":5126,"molts":0,"meals":[],"eaten":0},{"name":{"family":"tansy","generation":2},"at":{"x":734,"y":550},"stage":"egg","timer":1759,"molts":0,"meals":[],"eaten":0},{"name":{"family":"bao","generation":2},"at":{"x":838,"y":508},"stage":"egg","timer":2177,"molts":0,"meals":[],"eaten":0}],"frame":{"twigs":[{"from":{"x":600,"y":75},"to":{"x":700,"y":185}},{"from":{"x":703,"y":79},"to":{"x":597,"y":181}},{"from":{"x":406,"y":318},"to":{"x":542,"y":258}},{"from":{"x":402,"y":270},"to":{"x":546,"y":306}},{"from":{"x":758,"y":258},"to":{"x":894,"y":318}},{"from":{"x":821,"y":214},"to":{"x":831,"y":362}},{"from":{"x":887,"y":247},"to":{"x":765,"y":329}}]},"cocoons":[{"spinner":{"family":"juno","generation":1},"corner":{"at":{"x":650,"y":130},"anchors":[{"x":618,"y":94},{"x":682,"y":166},{"x":685,"y":97},{"x":615,"y":163}],"cocoons":0},"shape":"round","eights":[{"dye":"honey","meters":4},{"dye":"honey","meters":4},{"dye":"honey","meters":4},{"dye":"honey","meters":4},{"dye":"honey","meters":4},{"dye":"honey","meters":4},{"dye":"honey","meters":4},{"dye":"honey","meters":4},{"dye":"honey","meters":4},{"dye":"honey","meters":4},{"dye":"honey","meters":4},{"dye":"honey","meters":4},{"dye":"honey","meters":4},{"dye":"honey","meters":4},{"dye":"honey","meters":4},{"dye":"honey","meters":4},{"dye":"honey","meters":4},{"dye":"honey","meters":4},{"dye":"honey","meters":4},{"dye":"honey","meters":4},{"dye":"honey","meters":4},{"dye":"honey","meters":5},{"dye":"honey","meters":5},{"dye":"honey","meters":5},{"dye":"honey","meters":5},{"dye":"honey","meters":5},{"dye":"honey","meters":5},{"dye":"honey","meters":5},{"dye":"honey","meters":5},{"dye":"honey","meters":5},{"dye":"honey","meters":5},{"dye":"honey","meters":5},{"dye":"honey","meters":5},{"dye":"honey","meters":5},{"dye":"honey","meters":5},{"dye":"honey","meters":5},{"dye":"honey","meters":5},{"dye":"honey","meters":5},{"dye":"honey","meters":5},{"dye":"honey","meters":5},{"dye":"honey","meters":5},{"dye":"honey","meters":5},{"dye":"ember","meters":4},{"dye":"ember","meters":4},{"dye":"ember","meters":4},{"dye":"ember","meters":4},{"dye":"ember","meters":4},{"dye":"ember","meters":4},{"dye":"ember","meters":4},{"dye":"ember","meters":4},{"dye":"ember","meters":4},{"dye":"ember","meters":4},{"dye":"ember","meters":4},{"dye":"ember","meters":4},{"dye":"ember","meters":4},{"dye":"ember","meters":4},{"dye":"ember","meters":4},{"dye":"ember","meters":4},{"dye":"ember","meters":4},{"dye":"ember","meters":4},{"dye":"ember","meters":4},{"dye":"ember","meters":4},{"dye":"ember","meters":4},{"dye":"ember","meters":3},{"dye":"ember","meters":3},{"dye":"ember","meters":3},{"dye":"ember","meters":3},{"dye":"ember","meters":3},{"dye":"ember","meters":3},{"dye":"ember","meters":3},{"dye":"rosehip","meters":3},{"dye":"rosehip","meters":3},{"dye":"rosehip","meters":3},{"dye":"rosehip","meters":3},{"dye":"rosehip","meters":3},{"dye":"rosehip","meters":3},{"dye":"rosehip","meters":3},{"dye":"rosehip","meters":3},{"dye":"rosehip","meters":3},{"dye":"rosehip","meters":3},{"dye":"rosehip","meters":3},{"dye":"rosehip","meters":3},{"dye":"rosehip","meters":3},{"dye":"rosehip","meters":3},{"dye":"rosehip","meters":4},{"dye":"rosehip","meters":4},{"dye":"rosehip","meters":4},{"dye":"rosehip","meters":4},{"dye":"rosehip","meters":4},{"dye":"rosehip","meters":4},{"dye":"rosehip","meters":4},{"dye":"rosehip","meters":4},{"dye":"rosehip","meters":4},{"dye":"rosehip","meters":4},{"dye":"rosehip","meters":4},{"dye":"rosehip","meters":4},{"dye":"rosehip","meters":4},{"dye":"rosehip","meters":4},{"dye":"rosehip","meters":4},{"dye":"rosehip","meters":4},{"dye":"rosehip","meters":4},{"dye":"rosehip","meters":4},{"dye":"rosehip","meters":4},{"dye":"rosehip","meters":4},{"dye":"rosehip","meters":4},{"dye":"rosehip","meters":5},{"dye":"rosehip","meters":5},{"dye":"rosehip","meters":5},{"dye":"rosehip","meters":5},{"dye":"rosehip","meters":5},{"dye":"rosehip","meters":5},{"dye":"rosehip","meters":5},{"dye":"dusk","meters":5},{"dye":"dusk","meters":5},{"dye":"dusk","meters":5},{"dye":"dusk","meters":5},{"dye":"dusk","meters":5},{"dye":"dusk","meters":5},{"dye":"dusk","meters":5},{"dye":"dusk","meters":5},{"dye":"dusk","meters":5},{"dye":"dusk","meters":5},{"dye":"dusk","meters":5},{"dye":"dusk","meters":5},{"dye":"dusk","meters":5},{"dye":"dusk","meters":5},{"dye":"dusk","meters":4},{"dye":"dusk","meters":4},{"dye":"dusk","meters":4},{"dye":"dusk","meters":4},{"dye":"dusk","meters":4},{"dye":"dusk","meters":4},{"dye":"dusk","meters":4},{"dye":"dusk","meters":4},{"dye":"dusk","meters":4},{"dye":"dusk","meters":4},{"dye":"dusk","meters":4},{"dye":"dusk","meters":4},{"dye":"dusk","meters":4},{"dye":"dusk","meters":4},{"dye":"rain","meters":4},{"dye":"rain","meters":4},{"dye":"rain","meters":4},{"dye":"rain","meters":4},{"dye":"rain","meters":4},{"dye":"rain","meters":4},{"dye":"rain","meters":4},{"dye":"rain","meters":3},{"dye":"rain","meters":3},{"dye":"rain","meters":3},{"dye":"rain","meters":3},{"dye":"rain","meters":3},{"dye":"rain","meters":3},{"dye":"rain","meters":3},{"dye":"rain","meters":3},{"dye":"rain","meters":3},{"dye":"rain","meters":3},{"dye":"rain","meters":3},{"dye":"rain","meters":3},{"dye":"rain","meters":3},{"dye":"rain","meters":3},{"dye":"rain","meters":3},{"dye":"rain","meters":3},{"dye":"rain","meters":3},{"dye":"rain","meters":3},{"dye":"rain","meters":3},{"dye":"rain","meters":3},{"dye":"rain","meters":3},{"dye":"rain","meters":4},{"dye":"rain","meters":4},{"dye":"rain","meters":4},{"dye":"rain","meters":4},{"dye":"rain","meters":4},{"dye":"rain","meters":4},{"dye":"rain","meters":4},{"dye":"rain","meters":4},{"dye":"rain","meters":4},{"dye":"rain","meters":4},{"dye":"rain","meters":4},{"dye":"rain","meters":4},{"dye":"rain","meters":4},{"dye":"rain","meters":4},{"dye":"jade","meters":4},{"dye":"jade","meters":4},{"dye":"jade","meters":4},{"dye":"jade","meters":4},{"dye":"jade","meters":4},{"dye":"jade","meters":4},{"dye":"jade","meters":4},{"dye":"jade","meters":5},{"dye":"jade","meters":5},{"dye":"jade","meters":5},{"dye":"jade","meters":5},{"dye":"jade","meters":5},{"dye":"jade","meters":5},{"dye":"jade","meters":5},{"dye":"jade","meters":5},{"dye":"jade","meters":5},{"dye":"jade","meters":5},{"dye":"jade","meters":5},{"dye":"jade","meters":5},{"dye":"jade","meters":5},{"dye":"jade","meters":5},{"dye":"jade","meters":5},{"dye":"jade","meters":5},{"dye":"jade","meters":5},{"dye":"jade","meters":5},{"dye":"jade","meters":5},{"dye":"jade","meters":5},{"dye":"jade","meters":5}],"unwound":0},{"spinner":{"family":"miso","generation":1},"corner":{"at":{"x":474,"y":288},"anchors":[{"x":430,"y":307},{"x":518,"y":269},{"x":427,"y":276},{"x":521,"y":300}],"cocoons":0},"shape":"sheet","eights":[{"dye":"plain","meters":5},{"dye":"plain","meters":5},{"dye":"plain","meters":6},{"dye":"plain","meters":6},{"dye":"plain","meters":5},{"dye":"plain","meters":5},{"dye":"plain","meters":4},{"dye":"plain","meters":4},{"dye":"plain","meters":5},{"dye":"plain","meters":5},{"dye":"plain","meters":6},{"dye":"plain","meters":6},{"dye":"plain","meters":5},{"dye":"plain","meters":5},{"dye":"plain","meters":4},{"dye":"plain","meters":4},{"dye":"plain","meters":5},{"dye":"plain","meters":5},{"dye":"plain","meters":6},{"dye":"plain","meters":6},{"dye":"plain","meters":5},{"dye":"plain","meters":5},{"dye":"plain","meters":4},{"dye":"plain","meters":4},{"dye":"plain","meters":5},{"dye":"plain","meters":5},{"dye":"plain","meters":6},{"dye":"plain","meters":6},{"dye":"rain","meters":5},{"dye":"rain","meters":5},{"dye":"rain","meters":4},{"dye":"rain","meters":4},{"dye":"rain","meters":5},{"dye":"rain","meters":5},{"dye":"rain","meters":6},{"dye":"rain","meters":6},{"dye":"rain","meters":5},{"dye":"rain","meters":5},{"dye":"rain","meters":4},{"dye":"rain","meters":4},{"dye":"rain","meters":5},{"dye":"rain","meters":5},{"dye":"rain","meters":6},{"dye":"rain","meters":6},{"dye":"rain","meters":5},{"dye":"rain","meters":5},{"dye":"rain","meters":4},{"dye":"rain","meters":4},{"dye":"rain","meters":5},{"dye":"rain","meters":5},{"dye":"rain","meters":6},{"dye":"rain","meters":6},{"dye":"rain","meters":5},{"dye":"rain","meters":5},{"dye":"rain","meters":4},{"dye":"rain","meters":4},{"dye":"rain","meters":5},{"dye":"rain","meters":5},{"dye":"rain","meters":6},{"dye":"rain","meters":6},{"dye":"rain","meters":5},{"dye":"rain","meters":5},{"dye":"rain","meters":4},{"dye":"rain","meters":4},{"dye":"rain","meters":5},{"dye":"rain","meters":5},{"dye":"rain","meters":6},{"dye":"rain","meters":6},{"dye":"rain","meters":5},{"dye":"rain","meters":5},{"dye":"plain","meters":4},{"dye":"plain","meters":4},{"dye":"plain","meters":5},{"dye":"plain","meters":5},{"dye":"plain","meters":6},{"dye":"plain","meters":6},{"dye":"plain","meters":5},{"dye":"plain","meters":5},{"dye":"plain","meters":4},{"dye":"plain","meters":4},{"dye":"plain","meters":5},{"dye":"plain","meters":5},{"dye":"plain","meters":6},{"dye":"plain","meters":6},{"dye":"jade","meters":5},{"dye":"jade","meters":5},{"dye":"jade","meters":4},{"dye":"jade","meters":4},{"dye":"jade","meters":5},{"dye":"jade","meters":5},{"dye":"jade","meters":6},{"dye":"jade","meters":6},{"dye":"jade","meters":5},{"dye":"jade","meters":5},{"dye":"jade","meters":4},{"dye":"jade","meters":4},{"dye":"jade","meters":5},{"dye":"jade","meters":5},{"dye":"jade","meters":6},{"dye":"jade","meters":6},{"dye":"jade","meters":5},{"dye":"jade","meters":5},{"dye":"jade","meters":4},{"dye":"jade","meters":4},{"dye":"jade","meters":5},{"dye":"jade","meters":5},{"dye":"jade","meters":6},{"dye":"jade","meters":6},{"dye":"jade","meters":5},{"dye":"jade","meters":5},{"dye":"jade","meters":4},{"dye":"jade","meters":4},{"dye":"jade","meters":5},{"dye":"jade","meters":5},{"dye":"jade","meters":6},{"dye":"jade","meters":6},{"dye":"jade","meters":5},{"dye":"jade","meters":5},{"dye":"jade","meters":4},{"dye":"jade","meters":4},{"dye":"jade","meters":5},{"dye":"jade","meters":5},{"dye":"jade","meters":6},{"dye":"jade","meters":6},{"dye":"jade","meters":5},{"dye":"jade","meters":5},{"dye":"plain","meters":4},{"dye":"plain","meters":4},{"dye":"plain","meters":5},{"dye":"plain","meters":5},{"dye":"plain","meters":6},{"dye":"plain","meters":6},{"dye":"plain","meters":5},{"dye":"plain","meters":5},{"dye":"plain","meters":4},{"dye":"plain","meters":4},{"dye":"plain","meters":5},{"dye":"plain","meters":5},{"dye":"plain","meters":6},{"dye":"plain","meters":6},{"dye":"rain","meters":5},{"dye":"rain","meters":5},{"dye":"rain","meters":4},{"dye":"rain","meters":4},{"dye":"rain","meters":5},{"dye":"rain","meters":5},{"dye":"rain","meters":6},{"dye":"rain","meters":6},{"dye":"rain","meters":5},{"dye":"rain","meters":5},{"dye":"rain","meters":4},{"dye":"rain","meters":4},{"dye":"rain","meters":5},{"dye":"rain","meters":5},{"dye":"rain","meters":6},{"dye":"rain","meters":6},{"dye":"rain","meters":5},{"dye":"rain","meters":5},{"dye":"rain","meters":4},{"dye":"rain","meters":4},{"dye":"rain","meters":5},{"dye":"rain","meters":5},{"dye":"rain","meters":6},{"dye":"rain","meters":6},{"dye":"rain","meters":5},{"dye":"rain","meters":5},{"dye":"rain","meters":4},{"dye":"rain","meters":4},{"dye":"rain","meters":5},{"dye":"rain","meters":5},{"dye":"rain","meters":6},{"dye":"rain","meters":6},{"dye":"rain","meters":5},{"dye":"rain","meters":5},{"dye":"rain","meters":4},{"dye":"rain","meters":4},{"dye":"rain","meters":5},{"dye":"rain","meters":5},{"dye":"rain","meters":6},{"dye":"rain","meters":6},{"dye":"rain","meters":5},{"dye":"rain","meters":5},{"dye":"honey","meters":4},{"dye":"honey","meters":4},{"dye":"honey","meters":5},{"dye":"honey","meters":5},{"dye":"honey","meters":6},{"dye":"honey","meters":6},{"dye":"honey","meters":5},{"dye":"honey","meters":5},{"dye":"honey","meters":4},{"dye":"honey","meters":4},{"dye":"honey","meters":5},{"dye":"honey","meters":5},{"dye":"honey","meters":6},{"dye":"honey","meters":6},{"dye":"honey","meters":5},{"dye":"honey","meters":5},{"dye":"honey","meters":4},{"dye":"honey","meters":4},{"dye":"honey","meters":5},{"dye":"honey","meters":5},{"dye":"honey","meters":6},{"dye":"honey","meters":6},{"dye":"honey","meters":5},{"dye":"honey","meters":5},{"dye":"honey","meters":4},{"dye":"honey","meters":4},{"dye":"honey","meters":5},{"dye":"honey","meters":5}],"unwound":0},{"spinner":{"family":"tansy","generation":1},"corner":{"at":{"x":826,"y":288},"anchors":[{"x":782,"y":269},{"x":870,"y":307},{"x":823,"y":240},{"x":829,"y":336},{"x":866,"y":261},{"x":786,"y":315}],"cocoons":1},"shape":"double","eights":[{"dye":"dusk","meters":5},{"dye":"dusk","meters":5},{"dye":"dusk","meters":5},{"dye":"dusk","meters":6},{"dye":"dusk","meters":6},{"dye":"dusk","meters":6},{"dye":"dusk","meters":5},{"dye":"dusk","meters":5},{"dye":"dusk","meters":5},{"dye":"dusk","meters":4},{"dye":"dusk","meters":4},{"dye":"dusk","meters":4},{"dye":"dusk","meters":5},{"dye":"dusk","meters":5},{"dye":"dusk","meters":5},{"dye":"dusk","meters":6},{"dye":"dusk","meters":6},{"dye":"dusk","meters":6},{"dye":"dusk","meters":5},{"dye":"dusk","meters":5},{"dye":"dusk","meters":5},{"dye":"dusk","meters":4},{"dye":"dusk","meters":4},{"dye":"dusk","meters":4},{"dye":"dusk","meters":5},{"dye":"dusk","meters":5},{"dye":"dusk","meters":5},{"dye":"dusk","meters":6},{"dye":"dusk","meters":6},{"dye":"dusk","meters":6},{"dye":"dusk","meters":5},{"dye":"dusk","meters":5},{"dye":"dusk","meters":5},{"dye":"dusk","meters":4},{"dye":"dusk","meters":4},{"dye":"dusk","meters":4},{"dye":"dusk","meters":5},{"dye":"dusk","meters":5},{"dye":"dusk","meters":5},{"dye":"dusk","meters":6},{"dye":"dusk","meters":6},{"dye":"dusk","meters":6},{"dye":"rain","meters":5},{"dye":"rain","meters":5},{"dye":"rain","meters":5},{"dye":"rain","meters":4},{"dye":"rain","meters":4},{"dye":"rain","meters":4},{"dye":"rain","meters":5},{"dye":"rain","meters":5},{"dye":"rain","meters":5},{"dye":"rain","meters":6},{"dye":"rain","meters":6},{"dye":"rain","meters":6},{"dye":"rain","meters":5},{"dye":"rain","meters":5},{"dye":"rain","meters":5},{"dye":"rain","meters":4},{"dye":"rain","meters":4},{"dye":"rain","meters":4},{"dye":"rain","meters":5},{"dye":"rain","meters":5},{"dye":"rain","meters":5},{"dye":"rain","meters":6},{"dye":"rain","meters":6},{"dye":"rain","meters":6},{"dye":"rain","meters":5},{"dye":"rain","meters":5},{"dye":"rain","meters":5},{"dye":"rain","meters":4},{"dye":"rosehip","meters":4},{"dye":"rosehip","meters":4},{"dye":"rosehip","meters":5},{"dye":"rosehip","meters":5},{"dye":"rosehip","meters":5},{"dye":"rosehip","meters":6},{"dye":"rosehip","meters":6},{"dye":"rosehip","meters":6},{"dye":"rosehip","meters":5},{"dye":"rosehip","meters":5},{"dye":"rosehip","meters":5},{"dye":"rosehip","meters":4},{"dye":"rosehip","meters":4},{"dye":"rosehip","meters":4},{"dye":"rosehip","meters":5},{"dye":"rosehip","meters":5},{"dye":"rosehip","meters":5},{"dye":"rosehip","meters":6},{"dye":"rosehip","meters":6},{"dye":"rosehip","meters":6},{"dye":"rosehip","meters":5},{"dye":"rosehip","meters":5},{"dye":"rosehip","meters":5},{"dye":"rosehip","meters":4},{"dye":"rosehip","meters":4},{"dye":"rosehip","meters":4},{"dye":"rosehip","meters":5},{"dye":"rosehip","meters":5},{"dye":"rosehip","meters":5},{"dye":"rosehip","meters":6},{"dye":"rosehip","meters":6},{"dye":"rosehip","meters":6},{"dye":"rosehip","meters":5},{"dye":"rosehip","meters":5},{"dye":"rosehip","meters":5},{"dye":"rosehip","meters":4},{"dye":"rosehip","meters":4},{"dye":"rosehip","meters":4},{"dye":"rosehip","meters":5},{"dye":"rosehip","meters":5},{"dye":"rosehip","meters":5},{"dye":"rosehip","meters":6},{"dye":"rosehip","meters":6},{"dye":"rosehip","meters":6},{"dye":"rosehip","meters":5},{"dye":"rosehip","meters":5},{"dye":"rosehip","meters":5},{"dye":"rosehip","meters":4},{"dye":"rosehip","meters":4},{"dye":"rosehip","meters":4},{"dye":"rosehip","meters":5},{"dye":"rosehip","meters":5},{"dye":"rosehip","meters":5},{"dye":"rosehip","meters":6},{"dye":"rosehip","meters":6},{"dye":"rosehip","meters":6},{"dye":"rosehip","meters":5},{"dye":"rosehip","meters":5},{"dye":"rosehip","meters":5},{"dye":"rosehip","meters":4},{"dye":"rosehip","meters":4},{"dye":"rosehip","meters":4},{"dye":"rosehip","meters":5},{"dye":"rosehip","meters":5},{"dye":"rosehip","meters":5},{"dye":"rosehip","meters":6},{"dye":"rosehip","meters":6},{"dye":"rosehip","meters":6},{"dye":"rosehip","meters":5},{"dye":"rosehip","meters":5},{"dye":"rosehip","meters":5},{"dye":"rosehip","meters":4},{"dye":"rosehip","meters":4},{"dye":"rosehip","meters":4},{"dye":"rosehip","meters":5},{"dye":"rosehip","meters":5},{"dye":"rosehip","meters":5},{"dye":"rosehip","meters":6},{"dye":"rosehip","meters":6},{"dye":"rosehip","meters":6},{"dye":"rosehip","meters":5},{"dye":"rosehip","meters":5},{"dye":"rosehip","meters":5},{"dye":"rosehip","meters":4},{"dye":"rosehip","meters":4},{"dye":"rosehip","meters":4},{"dye":"rosehip","meters":5},{"dye":"rosehip","meters":5},{"dye":"rosehip","meters":5},{"dye":"rosehip","meters":6},{"dye":"rosehip","meters":6},{"dye":"rosehip","meters":6},{"dye":"rosehip","meters":5},{"dye":"rosehip","meters":5},{"dye":"rosehip","meters":5},{"dye":"rosehip","meters":4},{"dye":"rosehip","meters":4},{"dye":"rosehip","meters":4},{"dye":"rosehip","meters":5},{"dye":"rosehip","meters":5},{"dye":"rosehip","meters":5},{"dye":"rosehip","meters":6},{"dye":"rosehip","meters":6},{"dye":"rosehip","meters":6},{"dye":"rosehip","meters":5},{"dye":"rosehip","meters":5},{"dye":"rosehip","meters":5},{"dye":"rosehip","meters":4},{"dye":"rosehip","meters":4},{"dye":"rosehip","meters":4},{"dye":"rosehip","meters":5},{"dye":"rosehip","meters":5},{"dye":"rosehip","meters":5},{"dye":"rosehip","meters":6},{"dye":"rosehip","meters":6},{"dye":"rosehip","meters":6},{"dye":"rosehip","meters":5},{"dye":"rosehip","meters":5},{"dye":"rosehip","meters":5},{"dye":"rosehip","meters":4},{"dye":"rosehip","meters":4},{"dye":"rosehip","meters":4},{"dye":"rosehip","meters":5},{"dye":"rosehip","meters":5},{"dye":"rosehip","meters":5},{"dye":"rosehip","meters":6},{"dye":"rosehip","meters":6},{"dye":"rosehip","meters":6},{"dye":"rosehip","meters":5},{"dye":"rosehip","meters":5},{"dye":"rosehip","meters":5},{"dye":"rosehip","meters":4},{"dye":"rosehip","meters":4},{"dye":"rosehip","meters":4},{"dye":"rosehip","meters":5},{"dye":"rosehip","meters":5},{"dye":"rosehip","meters":5},{"dye":"rosehip","meters":6},{"dye":"rosehip","meters":6},{"dye":"rosehip","meters":6}],"unwound":0},{"spinner":{"family":"pip","generation":1},"corner":{"at":{"x":826,"y":288},"anchors":[{"x":782,"y":269},{"x":870,"y":307},{"x":823,"y":240},{"x":829,"y":336},{"x":866,"y":261},{"x":786,"y":315}],"cocoons":1},"shape":"double","eights":[{"dye":"plain","meters":3},{"dye":"plain","meters":4},{"dye":"plain","meters":3},{"dye":"plain","meters":2},{"dye":"plain","meters":3},{"dye":"plain","meters":4},{"dye":"plain","meters":3},{"dye":"plain","meters":2},{"dye":"plain","meters":3},{"dye":"plain","meters":4},{"dye":"plain","meters":3},{"dye":"plain","meters":2},{"dye":"plain","meters":3},{"dye":"plain","meters":4},{"dye":"rosehip","meters":2},{"dye":"rosehip","meters":1},{"dye":"rosehip","meters":2},{"dye":"rosehip","meters":3},{"dye":"rosehip","meters":2},{"dye":"rosehip","meters":1},{"dye":"rosehip","meters":2},{"dye":"rosehip","meters":3},{"dye":"rosehip","meters":2},{"dye":"rosehip","meters":1},{"dye":"rosehip","meters":2},{"dye":"rosehip","meters":3},{"dye":"rosehip","meters":2},{"dye":"rosehip","meters":1},{"dye":"rosehip","meters":3},{"dye":"rosehip","meters":4},{"dye":"rosehip","meters":3},{"dye":"rosehip","meters":2},{"dye":"rosehip","meters":3},{"dye":"rosehip","meters":4},{"dye":"rosehip","meters":3},{"dye":"rosehip","meters":2},{"dye":"rosehip","meters":3},{"dye":"rosehip","meters":4},{"dye":"rosehip","meters":3},{"dye":"rosehip","meters":2},{"dye":"rosehip","meters":3},{"dye":"rosehip","meters":4},{"dye":"rosehip","meters":3},{"dye":"rosehip","meters":2},{"dye":"rosehip","meters":3},{"dye":"rosehip","meters":4},{"dye":"rosehip","meters":3},{"dye":"rosehip","meters":2},{"dye":"rosehip","meters":3},{"dye":"rosehip","meters":4},{"dye":"rosehip","meters":3},{"dye":"rosehip","meters":2},{"dye":"rosehip","meters":3},{"dye":"rosehip","meters":4},{"dye":"rosehip","meters":3},{"dye":"rosehip","meters":2},{"dye":"rosehip","meters":3},{"dye":"rosehip","meters":4},{"dye":"rosehip","meters":3},{"dye":"rosehip","meters":2},{"dye":"rosehip","meters":3},{"dye":"rosehip","meters":4},{"dye":"rosehip","meters":3},{"dye":"rosehip","meters":2},{"dye":"rosehip","meters":3},{"dye":"rosehip","meters":4},{"dye":"rosehip","meters":3},{"dye":"rosehip","meters":2},{"dye":"rosehip","meters":3},{"dye":"rosehip","meters":4},{"dye":"rosehip","meters":3},{"dye":"rosehip","meters":2},{"dye":"rosehip","meters":3},{"dye":"rosehip","meters":4},{"dye":"rosehip","meters":3},{"dye":"rosehip","meters":2},{"dye":"rosehip","meters":3},{"dye":"rosehip","meters":4},{"dye":"rosehip","meters":3},{"dye":"rosehip","meters":2},{"dye":"rosehip","meters":3},{"dye":"rosehip","meters":4},{"dye":"rosehip","meters":3},{"dye":"rosehip","meters":2},{"dye":"rosehip","meters":3},{"dye":"rosehip","meters":4},{"dye":"rosehip","meters":3},{"dye":"rosehip","meters":2},{"dye":"rosehip","meters":3},{"dye":"rosehip","meters":4},{"dye":"rosehip","meters":3},{"dye":"rosehip","meters":2},{"dye":"rosehip","meters":3},{"dye":"rosehip","meters":4},{"dye":"rosehip","meters":3},{"dye":"rosehip","meters":2},{"dye":"rosehip","meters":3},{"dye":"rosehip","meters":4},{"dye":"rosehip","meters":3},{"dye":"rosehip","meters":2},{"dye":"rosehip","meters":3},{"dye":"rosehip","meters":4},{"dye":"rosehip","meters":3},{"dye":"rosehip","meters":2},{"dye":"rosehip","meters":3},{"dye":"rosehip","meters":4},{"dye":"rosehip","meters":3},{"dye":"rosehip","meters":2},{"dye":"rosehip","meters":3},{"dye":"rosehip","meters":4},{"dye":"rosehip","meters":3},{"dye":"rosehip","meters":2},{"dye":"rosehip","meters":3},{"dye":"rosehip","meters":4},{"dye":"rosehip","meters":3},{"dye":"rosehip","meters":2},{"dye":"rosehip","meters":3},{"dye":"rosehip","meters":4},{"dye":"rosehip","meters":3},{"dye":"rosehip","meters":2},{"dye":"rosehip","meters":3},{"dye":"rosehip","meters":4},{"dye":"rosehip","meters":3},{"dye":"rosehip","meters":2},{"dye":"rosehip","meters":3},{"dye":"rosehip","meters":4},{"dye":"rosehip","meters":3},{"dye":"rosehip","meters":2},{"dye":"rosehip","meters":3},{"dye":"rosehip","meters":4},{"dye":"rosehip","meters":3},{"dye":"rosehip","meters":2},{"dye":"rosehip","meters":3},{"dye":"rosehip","meters":4},{"dye":"rosehip","meters":3},{"dye":"rosehip","meters":2},{"dye":"rosehip","meters":3},{"dye":"rosehip","meters":4},{"dye":"rosehip","meters":3},{"dye":"rosehip","meters":2},{"dye":"rosehip","meters":3},{"dye":"rosehip","meters":4},{"dye":"rosehip","meters":3},{"dye":"rosehip","meters":2},{"dye":"rosehip","meters":3},{"dye":"rosehip","meters":4},{"dye":"rosehip","meters":3},{"dye":"rosehip","meters":2},{"dye":"rosehip","meters":3},{"dye":"rosehip","meters":4},{"dye":"rosehip","meters":3},{"dye":"rosehip","meters":2},{"dye":"rosehip","meters":3},{"dye":"rosehip","meters":4},{"dye":"rosehip","meters":3},{"dye":"rosehip","meters":2},{"dye":"rosehip","meters":3},{"dye":"rosehip","meters":4},{"dye":"rosehip","meters":3},{"dye":"rosehip","meters":2},{"dye":"rosehip","meters":3},{"dye":"rosehip","meters":4},{"dye":"rosehip","meters":3},{"dye":"rosehip","meters":2},{"dye":"rosehip","meters":3},{"dye":"rosehip","meters":4},{"dye":"rosehip","meters":3},{"dye":"rosehip","meters":2},{"dye":"rosehip","meters":3},{"dye":"rosehip","meters":4},{"dye":"rosehip","meters":3},{"dye":"rosehip","meters":2},{"dye":"rosehip","meters":3},{"dye":"rosehip","meters":4},{"dye":"rosehip","meters":3},{"dye":"rosehip","meters":2},{"dye":"rosehip","meters":3},{"dye":"rosehip","meters":4},{"dye":"rosehip","meters":3},{"dye":"rosehip","meters":2},{"dye":"rosehip","meters":3},{"dye":"rosehip","meters":4},{"dye":"rosehip","meters":3},{"dye":"rosehip","meters":2},{"dye":"rosehip","meters":3},{"dye":"rosehip","meters":4},{"dye":"rosehip","meters":3},{"dye":"rosehip","meters":2},{"dye":"rosehip","meters":3},{"dye":"rosehip","meters":4},{"dye":"rosehip","meters":3},{"dye":"rosehip","meters":2},{"dye":"rosehip","meters":3},{"dye":"rosehip","meters":4},{"dye":"rosehip","meters":3},{"dye":"rosehip","meters":2},{"dye":"rosehip","meters":3},{"dye":"rosehip","meters":4},{"dye":"rosehip","meters":3},{"dye":"rosehip","meters":2},{"dye":"rosehip","meters":3},{"dye":"rosehip","meters":4},{"dye":"rosehip","meters":3},{"dye":"rosehip","meters":2},{"dye":"rosehip","meters":3},{"dye":"rosehip","meters":4},{"dye":"rosehip","meters":3},{"dye":"rosehip","meters":2},{"dye":"rosehip","meters":3},{"dye":"rosehip","meters":4}],"unwound":0}],"skeins":[{"spinner":{"family":"bao","generation":1},"shape":"double","stripes":[{"dye":"rosehip","meters":170},{"dye":"plain","meters":121},{"dye":"rosehip","meters":101},{"dye":"honey","meters":168},{"dye":"ember","meters":168},{"dye":"rosehip","meters":122}]}]}
