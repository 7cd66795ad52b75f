{"plan":{"rule":{"saffron":500000000000000},"alpha":50000000000000,"starting_allowance":25000000000000,"warn_at":1250000000000},"purse":{"pots":["20312500000000","11218261718750","6063747406005","3100871294736","1559457177062","780868809623","390577325014","195306539807","97655504949","48828031867","24414050858","12207029794","6103515442","3051757788","1525878902","1525878906"]},"test_count":3,"pending":[[3,{"threshold":1133023694622,"stake":{"pots":["1562500000000","598144531250","91648101807","12017041445","1519924263","190548645","23836038","2980051","372524","46566","5821","728","91","12","2","1"]}}]],"discoveries":[1],"spent":"3917050691252","forfeited":"1"}
