{"seed":7,"stock":{"hens":[{"name":"Obaa","sex":"hen","genes":{"appetite":3,"gentleness":4,"growth":2,"plumage":"white"}},{"name":"Kaya","sex":"hen","genes":{"appetite":2,"gentleness":3,"growth":3,"plumage":"buff"}}],"drakes":[{"name":"Gonbei","sex":"drake","genes":{"appetite":4,"gentleness":2,"growth":3,"plumage":"mallard"}},{"name":"Kuro","sex":"drake","genes":{"appetite":3,"gentleness":3,"growth":3,"plumage":"black"}}]},"plan":{"dates":[{"planting":7,"hatching":8},{"planting":4,"hatching":5},{"planting":1,"hatching":2}]},"season":{"plan":{"dates":[{"planting":7,"hatching":8},{"planting":4,"hatching":5},{"planting":1,"hatching":2}]},"day":8,"turn":24,"flock":[{"name":"Miso","brood":"blue","sex":"hen","genes":{"appetite":3,"gentleness":4,"growth":2,"plumage":"white"},"grams":50,"spot":{"column":5,"row":1},"activity":"resting","busy_turns":0,"is_answering_call":false,"knows_grain":false,"meals_today":2,"pests_eaten":2,"rice_spoiled":0},{"name":"Soba","brood":"blue","sex":"drake","genes":{"appetite":3,"gentleness":4,"growth":2,"plumage":"white"},"grams":50,"spot":{"column":8,"row":3},"activity":"resting","busy_turns":0,"is_answering_call":false,"knows_grain":false,"meals_today":2,"pests_eaten":2,"rice_spoiled":0},{"name":"Kinako","brood":"blue","sex":"hen","genes":{"appetite":3,"gentleness":3,"growth":3,"plumage":"black"},"grams":50,"spot":{"column":3,"row":2},"activity":"resting","busy_turns":1,"is_answering_call":false,"knows_grain":false,"meals_today":2,"pests_eaten":2,"rice_spoiled":0},{"name":"Dango","brood":"blue","sex":"drake","genes":{"appetite":3,"gentleness":3,"growth":3,"plumage":"white"},"grams":50,"spot":{"column":2,"row":3},"activity":"resting","busy_turns":0,"is_answering_call":false,"knows_grain":false,"meals_today":2,"pests_eaten":2,"rice_spoiled":0},{"name":"Mikan","brood":"violet","sex":"hen","genes":{"appetite":3,"gentleness":4,"growth":3,"plumage":"black"},"grams":184,"spot":{"column":5,"row":5},"activity":"resting","busy_turns":0,"is_answering_call":false,"knows_grain":false,"meals_today":2,"pests_eaten":6,"rice_spoiled":0},{"name":"Shiso","brood":"violet","sex":"drake","genes":{"appetite":2,"gentleness":3,"growth":3,"plumage":"black"},"grams":206,"spot":{"column":5,"row":4},"activity":"resting","busy_turns":1,"is_answering_call":false,"knows_grain":false,"meals_today":1,"pests_eaten":4,"rice_spoiled":0},{"name":"Udon","brood":"violet","sex":"hen","genes":{"appetite":3,"gentleness":3,"growth":3,"plumage":"black"},"grams":206,"spot":{"column":3,"row":4},"activity":"resting","busy_turns":0,"is_answering_call":false,"knows_grain":false,"meals_today":2,"pests_eaten":8,"rice_spoiled":0},{"name":"Nashi","brood":"violet","sex":"drake","genes":{"appetite":3,"gentleness":4,"growth":3,"plumage":"white"},"grams":174,"spot":{"column":5,"row":6},"activity":"resting","busy_turns":0,"is_answering_call":false,"knows_grain":false,"meals_today":2,"pests_eaten":5,"rice_spoiled":0},{"name":"Ponzu","brood":"red","sex":"hen","genes":{"appetite":3,"gentleness":3,"growth":3,"plumage":"black"},"grams":426,"spot":{"column":6,"row":7},"activity":"resting","busy_turns":0,"is_answering_call":false,"knows_grain":false,"meals_today":1,"pests_eaten":15,"rice_spoiled":0},{"name":"Tofu","brood":"red","sex":"drake","genes":{"appetite":2,"gentleness":3,"growth":3,"plumage":"black"},"grams":426,"spot":{"column":5,"row":8},"activity":"resting","busy_turns":0,"is_answering_call":false,"knows_grain":false,"meals_today":2,"pests_eaten":10,"rice_spoiled":0},{"name":"Anko","brood":"red","sex":"hen","genes":{"appetite":3,"gentleness":4,"growth":2,"plumage":"black"},"grams":362,"spot":{"column":5,"row":7},"activity":"resting","busy_turns":0,"is_answering_call":false,"knows_grain":false,"meals_today":2,"pests_eaten":15,"rice_spoiled":0},{"name":"Wasabi","brood":"red","sex":"drake","genes":{"appetite":3,"gentleness":4,"growth":2,"plumage":"white"},"grams":344,"spot":{"column":4,"row":9},"activity":"resting","busy_turns":0,"is_answering_call":false,"knows_grain":false,"meals_today":2,"pests_eaten":13,"rice_spoiled":0}],"field":{"plots":[{"rice":{"age":1,"promise":32,"flattened":0,"eaten":0},"has_hopper":false,"has_snail":false,"manure":0},{"rice":{"age":1,"promise":32,"flattened":0,"eaten":0},"has_hopper":false,"has_snail":false,"manure":3},{"rice":{"age":1,"promise":32,"flattened":0,"eaten":0},"has_hopper":false,"has_snail":false,"manure":3},{"rice":{"age":1,"promise":32,"flattened":0,"eaten":0},"has_hopper":false,"has_snail":false,"manure":0},{"rice":{"age":1,"promise":32,"flattened":0,"eaten":0},"has_hopper":false,"has_snail":false,"manure":0},{"rice":{"age":1,"promise":32,"flattened":0,"eaten":0},"has_hopper":false,"has_snail":false,"manure":0},{"rice":{"age":1,"promise":32,"flattened":0,"eaten":0},"has_hopper":false,"has_snail":false,"manure":0},{"rice":{"age":1,"promise":32,"flattened":0,"eaten":0},"weed":"sprout","has_hopper":false,"has_snail":false,"manure":0},{"rice":{"age":1,"promise":32,"flattened":0,"eaten":0},"has_hopper":false,"has_snail":false,"manure":0},{"rice":{"age":1,"promise":32,"flattened":0,"eaten":0},"has_hopper":false,"has_snail":false,"manure":0},{"rice":{"age":1,"promise":32,"flattened":0,"eaten":0},"has_hopper":false,"has_snail":false,"manure":0},{"rice":{"age":1,"promise":32,"flattened":0,"eaten":0},"has_hopper":false,"has_snail":false,"manure":3},{"rice":{"age":1,"promise":32,"flattened":0,"eaten":0},"has_hopper":false,"has_snail":false,"manure":0},{"rice":{"age":1,"promise":32,"flattened":0,"eaten":0},"has_hopper":false,"has_snail":false,"manure":3},{"rice":{"age":1,"promise":32,"flattened":0,"eaten":0},"has_hopper":false,"has_snail":false,"manure":3},{"rice":{"age":1,"promise":32,"flattened":0,"eaten":0},"has_hopper":false,"has_snail":false,"manure":0},{"rice":{"age":1,"promise":32,"flattened":0,"eaten":0},"has_hopper":false,"has_snail":false,"manure":0},{"rice":{"age":1,"promise":32,"flattened":0,"eaten":0},"has_hopper":false,"has_snail":false,"manure":0},{"rice":{"age":1,"promise":32,"flattened":0,"eaten":0},"has_hopper":false,"has_snail":false,"manure":0},{"rice":{"age":1,"promise":32,"flattened":0,"eaten":0},"has_hopper":false,"has_snail":false,"manure":0},{"rice":{"age":1,"promise":32,"flattened":0,"eaten":0},"has_hopper":false,"has_snail":false,"manure":0},{"rice":{"age":1,"promise":32,"flattened":0,"eaten":0},"has_hopper":false,"has_snail":false,"manure":3},{"rice":{"age":1,"promise":32,"flattened":0,"eaten":0},"has_hopper":false,"has_snail":false,"manure":0},{"rice":{"age":1,"promise":32,"flattened":0,"eaten":0},"has_hopper":false,"has_snail":false,"manure":3},{"rice":{"age":1,"promise":32,"flattened":0,"eaten":0},"has_hopper":false,"has_snail":false,"manure":0},{"rice":{"age":1,"promise":32,"flattened":0,"eaten":0},"has_hopper":false,"has_snail":true,"manure":0},{"rice":{"age":1,"promise":32,"flattened":0,"eaten":0},"has_hopper":false,"has_snail":false,"manure":0},{"rice":{"age":1,"promise":32,"flattened":0,"eaten":0},"has_hopper":false,"has_snail":false,"manure":3},{"rice":{"age":1,"promise":32,"flattened":0,"eaten":0},"has_hopper":false,"has_snail":false,"manure":0},{"rice":{"age":1,"promise":32,"flattened":0,"eaten":0},"has_hopper":false,"has_snail":false,"manure":0},{"rice":{"age":4,"promise":146,"flattened":0,"eaten":0},"has_hopper":false,"has_snail":false,"manure":0},{"rice":{"age":4,"promise":176,"flattened":0,"eaten":0},"has_hopper":false,"has_snail":false,"manure":3},{"rice":{"age":4,"promise":146,"flattened":0,"eaten":0},"has_hopper":false,"has_snail":false,"manure":0},{"rice":{"age":4,"promise":142,"flattened":0,"eaten":0},"has_hopper":false,"has_snail":true,"manure":2},{"rice":{"age":4,"promise":166,"flattened":0,"eaten":0},"has_hopper":false,"has_snail":false,"manure":3},{"rice":{"age":4,"promise":156,"flattened":0,"eaten":0},"has_hopper":false,"has_snail":false,"manure":2},{"rice":{"age":4,"promise":110,"flattened":0,"eaten":0},"weed":"rank","has_hopper":false,"has_snail":false,"manure":0},{"rice":{"age":4,"promise":146,"flattened":0,"eaten":0},"weed":"sprout","has_hopper":true,"has_snail":false,"manure":0},{"rice":{"age":4,"promise":146,"flattened":0,"eaten":0},"has_hopper":false,"has_snail":false,"manure":0},{"rice":{"age":4,"promise":106,"flattened":0,"eaten":0},"weed":"leafy","has_hopper":true,"has_snail":false,"manure":0},{"rice":{"age":4,"promise":142,"flattened":0,"eaten":0},"weed":"leafy","has_hopper":false,"has_snail":false,"manure":0},{"rice":{"age":4,"promise":176,"flattened":0,"eaten":0},"has_hopper":false,"has_snail":false,"manure":0},{"rice":{"age":4,"promise":156,"flattened":0,"eaten":0},"weed":"sprout","has_hopper":false,"has_snail":false,"manure":2},{"rice":{"age":4,"promise":146,"flattened":0,"eaten":0},"has_hopper":false,"has_snail":false,"manure":3},{"rice":{"age":4,"promise":156,"flattened":0,"eaten":0},"has_hopper":false,"has_snail":false,"manure":2},{"rice":{"age":4,"promise":146,"flattened":0,"eaten":0},"has_hopper":false,"has_snail":false,"manure":3},{"rice":{"age":4,"promise":154,"flattened":0,"eaten":0},"has_hopper":false,"has_snail":false,"manure":2},{"rice":{"age":4,"promise":142,"flattened":0,"eaten":0},"weed":"leafy","has_hopper":false,"has_snail":false,"manure":0},{"rice":{"age":4,"promise":118,"flattened":0,"eaten":0},"weed":"leafy","has_hopper":true,"has_snail":false,"manure":0},{"rice":{"age":4,"promise":146,"flattened":0,"eaten":0},"has_hopper":false,"has_snail":false,"manure":0},{"rice":{"age":4,"promise":74,"flattened":0,"eaten":0},"weed":"leafy","has_hopper":true,"has_snail":false,"manure":0},{"rice":{"age":4,"promise":146,"flattened":0,"eaten":0},"has_hopper":false,"has_snail":false,"manure":0},{"rice":{"age":4,"promise":166,"flattened":0,"eaten":0},"has_hopper":false,"has_snail":false,"manure":1},{"rice":{"age":4,"promise":142,"flattened":0,"eaten":0},"has_hopper":false,"has_snail":false,"manure":3},{"rice":{"age":4,"promise":146,"flattened":0,"eaten":0},"has_hopper":false,"has_snail":false,"manure":3},{"rice":{"age":4,"promise":146,"flattened":0,"eaten":0},"has_hopper":false,"has_snail":false,"manure":0},{"rice":{"age":4,"promise":176,"flattened":0,"eaten":0},"has_hopper":false,"has_snail":false,"manure":2},{"rice":{"age":4,"promise":162,"flattened":0,"eaten":0},"has_hopper":false,"has_snail":false,"manure":1},{"rice":{"age":4,"promise":146,"flattened":0,"eaten":0},"has_hopper":false,"has_snail":false,"manure":0},{"rice":{"age":4,"promise":114,"flattened":0,"eaten":0},"weed":"leafy","has_hopper":true,"has_snail":false,"manure":0},{"rice":{"age":7,"promise":232,"flattened":0,"eaten":0},"weed":"rank","has_hopper":false,"has_snail":false,"manure":0},{"rice":{"age":7,"promise":370,"flattened":0,"eaten":0},"has_hopper":false,"has_snail":false,"manure":2},{"rice":{"age":7,"promise":334,"flattened":0,"eaten":0},"has_hopper":false,"has_snail":true,"manure":3},{"rice":{"age":7,"promise":392,"flattened":0,"eaten":0},"has_hopper":false,"has_snail":false,"manure":2},{"rice":{"age":7,"promise":362,"flattened":0,"eaten":0},"has_hopper":false,"has_snail":false,"manure":3},{"rice":{"age":7,"promise":382,"flattened":0,"eaten":0},"has_hopper":false,"has_snail":false,"manure":2},{"rice":{"age":7,"promise":338,"flattened":0,"eaten":0},"has_hopper":false,"has_snail":false,"manure":3},{"rice":{"age":7,"promise":382,"flattened":0,"eaten":0},"has_hopper":false,"has_snail":true,"manure":2},{"rice":{"age":7,"promise":200,"flattened":0,"eaten":0},"weed":"rank","has_hopper":false,"has_snail":false,"manure":0},{"rice":{"age":7,"promise":184,"flattened":0,"eaten":0},"weed":"rank","has_hopper":false,"has_snail":false,"manure":0},{"rice":{"age":7,"promise":312,"flattened":0,"eaten":0},"weed":"leafy","has_hopper":false,"has_snail":false,"manure":0},{"rice":{"age":7,"promise":340,"flattened":0,"eaten":0},"has_hopper":false,"has_snail":false,"manure":1},{"rice":{"age":7,"promise":362,"flattened":0,"eaten":0},"has_hopper":false,"has_snail":false,"manure":0},{"rice":{"age":7,"promise":392,"flattened":0,"eaten":0},"has_hopper":false,"has_snail":false,"manure":3},{"rice":{"age":7,"promise":362,"flattened":0,"eaten":0},"has_hopper":false,"has_snail":false,"manure":0},{"rice":{"age":7,"promise":362,"flattened":0,"eaten":0},"has_hopper":false,"has_snail":false,"manure":3},{"rice":{"age":7,"promise":392,"flattened":0,"eaten":0},"has_hopper":false,"has_snail":false,"manure":2},{"rice":{"age":7,"promise":320,"flattened":0,"eaten":0},"weed":"rank","has_hopper":false,"has_snail":false,"manure":0},{"rice":{"age":7,"promise":296,"flattened":0,"eaten":0},"has_hopper":true,"has_snail":false,"manure":0},{"rice":{"age":7,"promise":202,"flattened":0,"eaten":0},"weed":"rank","has_hopper":false,"has_snail":true,"manure":0},{"rice":{"age":7,"promise":216,"flattened":0,"eaten":0},"weed":"rank","has_hopper":false,"has_snail":false,"manure":0},{"rice":{"age":7,"promise":316,"flattened":0,"eaten":0},"has_hopper":false,"has_snail":false,"manure":2},{"rice":{"age":7,"promise":316,"flattened":0,"eaten":0},"has_hopper":false,"has_snail":false,"manure":1},{"rice":{"age":7,"promise":352,"flattened":0,"eaten":0},"has_hopper":false,"has_snail":false,"manure":1},{"rice":{"age":7,"promise":372,"flattened":0,"eaten":0},"has_hopper":false,"has_snail":false,"manure":3},{"rice":{"age":7,"promise":382,"flattened":0,"eaten":0},"has_hopper":false,"has_snail":false,"manure":0},{"rice":{"age":7,"promise":368,"flattened":0,"eaten":0},"has_hopper":false,"has_snail":false,"manure":3},{"rice":{"age":7,"promise":308,"flattened":0,"eaten":0},"has_hopper":false,"has_snail":true,"manure":2},{"rice":{"age":7,"promise":264,"flattened":0,"eaten":0},"weed":"rank","has_hopper":false,"has_snail":false,"manure":0},{"rice":{"age":7,"promise":160,"flattened":0,"eaten":0},"weed":"rank","has_hopper":true,"has_snail":false,"manure":0}],"depths":[8,8,8],"setbacks":[{"weeds":0,"bugs":0,"water":540,"cold":0},{"weeds":104,"bugs":146,"water":1620,"cold":0},{"weeds":1032,"bugs":128,"water":540,"cold":0}]},"calls":[{"column":5,"row":2},{"column":5,"row":5},{"column":5,"row":8}],"head_count":{"groups":[{"roost":"high","birds":[0,1,2,3]},{"roost":"middle","birds":[4,5,6,7]},{"roost":"low","birds":[8,9,10,11]}]},"weather_seed":7,"dice":{"state":3879185509}},"harvests":[400,610],"is_chosen":[false,false,false,false,false,false,false,false,false,false,false,false]}
