{"id":"ddb11e86-25af-4036-ae00-e74964d4dacf","place":"/sales/new#sale","path":"/sales/new","key":"1[[[\"day\"],\"{\\\"kind\\\":\\\"parsed\\\",\\\"isOptional\\\":false,\\\"names\\\":[],\\\"parts\\\":[],\\\"rowKey\\\":null,\\\"hasPassword\\\":false}\",[0,\"\",\"\",null,false,[]],[0,\"2027-03-01\",\"2027-03-01\",null,false,[]]]]","presets":[[["day"],"{\"kind\":\"parsed\",\"isOptional\":false,\"names\":[],\"parts\":[],\"rowKey\":null,\"hasPassword\":false}",[0,"","",null,false,[]],[0,"2027-03-01","2027-03-01",null,false,[]]]],"changes":[[["verdicts"],"{\"kind\":\"list\",\"isOptional\":false,\"names\":[],\"parts\":[{\"kind\":\"record\",\"isOptional\":false,\"names\":[\"number\",\"measures\",\"ours\",\"theirs\",\"regraded_to\"],\"parts\":[{\"kind\":\"number\",\"isOptional\":false,\"names\":[],\"parts\":[],\"rowKey\":null,\"hasPassword\":false},{\"kind\":\"record\",\"isOptional\":false,\"names\":[\"diameter\",\"length\"],\"parts\":[{\"kind\":\"number\",\"isOptional\":false,\"names\":[],\"parts\":[],\"rowKey\":null,\"hasPassword\":false},{\"kind\":\"number\",\"isOptional\":false,\"names\":[],\"parts\":[],\"rowKey\":null,\"hasPassword\":false}],\"rowKey\":null,\"hasPassword\":false},{\"kind\":\"parsed\",\"isOptional\":false,\"names\":[],\"parts\":[],\"rowKey\":null,\"hasPassword\":false},{\"kind\":\"parsed\",\"isOptional\":false,\"names\":[],\"parts\":[],\"rowKey\":null,\"hasPassword\":false},{\"kind\":\"parsed\",\"isOptional\":true,\"names\":[],\"parts\":[],\"rowKey\":null,\"hasPassword\":false}],\"rowKey\":{\"typeName\":\"./src/sales.Verdict\",\"positions\":[0]},\"hasPassword\":false}],\"rowKey\":null,\"hasPassword\":false}",[0,"","",null,false,[]],[0,"","",null,false,[[0,"","",null,false,[[0,"1","1",null,false,[]],[0,"","",null,false,[[0,"25","25",null,false,[]],[0,"204","204",null,false,[]]]],[0,"a","a",null,false,[]],[0,"b","b",null,false,[]],[5,"","",null,false,[]]]]]]],[["buyer_id"],"{\"kind\":\"text\",\"isOptional\":false,\"names\":[],\"parts\":[],\"rowKey\":null,\"hasPassword\":false}",[0,"","",null,false,[]],[0,"0668a13e0d10f8fbee16c1297b9c73c5","0668a13e0d10f8fbee16c1297b9c73c5",null,false,[]]],[["paid"],"{\"kind\":\"number\",\"isOptional\":true,\"names\":[],\"parts\":[],\"rowKey\":null,\"hasPassword\":false}",[5,"","",null,false,[]],[1,"280.000","280000",null,false,[]]],[["presses"],"{\"kind\":\"list\",\"isOptional\":false,\"names\":[],\"parts\":[{\"kind\":\"record\",\"isOptional\":false,\"names\":[\"number\",\"grades_seen\"],\"parts\":[{\"kind\":\"number\",\"isOptional\":false,\"names\":[],\"parts\":[],\"rowKey\":null,\"hasPassword\":false},{\"kind\":\"number\",\"isOptional\":false,\"names\":[],\"parts\":[],\"rowKey\":null,\"hasPassword\":false}],\"rowKey\":{\"typeName\":\"./site/src/new_sale_screen.Press\",\"positions\":[0]},\"hasPassword\":false}],\"rowKey\":null,\"hasPassword\":false}",[0,"","",null,false,[]],[0,"","",null,false,[[0,"","",null,false,[[0,"1","1",null,false,[]],[0,"2","2",null,false,[]]]]]]]],"fields":{"buyer_id":[{"label":"Buyer","text":"Jati Mulya"}],"paid":[{"label":"Rupiah paid, if you know yet","text":"280.000"}]},"changedAt":1803891600436}