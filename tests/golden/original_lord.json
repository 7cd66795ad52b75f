{"plan":{"rule":"lord","alpha":50000000000000,"starting_allowance":25000000000000,"warn_at":1250000000000},"purse":{"pots":["14062500000000","10437011718750","5966091156005","3088664263486","1557931298155","780678074759","390553483156","195303559574","97655132419","48827985300","24414045037","12207029066","6103515351","3051757776","1525878900","1525878905"]},"test_count":3,"pending":[[3,{"threshold":2266047389244,"stake":{"pots":["1562500000000","598144531250","91648101807","12017041445","1519924263","190548645","23836038","2980051","372524","46566","5821","728","91","12","2","1"]}}]],"discoveries":[1],"spent":"11059907834117","forfeited":"0"}
