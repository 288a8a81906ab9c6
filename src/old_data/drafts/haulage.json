{"id":"9b39165a-c513-4658-9a8c-e7d15cf190eb","place":"/buyers/0668a13e0d10f8fbee16c1297b9c73c5/haulage#haulage","path":"/buyers/0668a13e0d10f8fbee16c1297b9c73c5/haulage","key":"0668a13e0d10f8fbee16c1297b9c73c5[]","presets":[],"changes":[[["per_delivery"],"{\"kind\":\"number\",\"isOptional\":false,\"names\":[],\"parts\":[],\"rowKey\":null,\"hasPassword\":false}",[0,"50000","50000",null,false,[]],[0,"75.000","75000",null,false,[]]]],"fields":{"per_delivery":[{"label":"Rupiah for each delivery","text":"75.000"}]},"changedAt":1803891600412}