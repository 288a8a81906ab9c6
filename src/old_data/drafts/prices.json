{"id":"80e1ea3e-d3b7-40a8-99f3-e75230dbc703","place":"/buyers/0668a13e0d10f8fbee16c1297b9c73c5/prices#prices","path":"/buyers/0668a13e0d10f8fbee16c1297b9c73c5/prices","key":"0668a13e0d10f8fbee16c1297b9c73c5[]","presets":[],"changes":[[["medium","a"],"{\"kind\":\"number\",\"isOptional\":false,\"names\":[],\"parts\":[],\"rowKey\":null,\"hasPassword\":false}",[0,"4000000","4000000",null,false,[]],[0,"4.500.000","4500000",null,false,[]]]],"fields":{"medium":[{"label":"","text":"Buys medium logs, 20 to 29 cm"}],"medium.a":[{"label":"Medium A","text":"4.500.000"}]},"changedAt":1803891600401}