{"settings":{"rule":{"saffron":500000000000000},"alpha":50000000000000,"starting_allowance":25000000000000,"warn_at":1250000000000,"warn_threshold":1000000000},"purse":{"pots":["3125000000000","4785156250000","2932739257812","1538181304931","778201222418","390243623404","195264819194","97650289625","48827379943","24413969366","12207019608","6103514169","3051757630","1525878882","762939449","762939452"]},"test_count":2,"pending":[[2,{"threshold":10000000000000,"stake":{"pots":["3125000000000","683593750000","94604492188","12111663819","1522898675","190641732","23838948","2980142","372527","46567","5821","728","91","12","2","1"]},"grant":"16082949308747"}]],"discoveries":[],"spent":"7142857142864","forfeited":"0","floor":10000000000000,"granted":"28940092165883","spent_grants":"12857142857136","checksum":"5498b1ab35e0622e"}
