{"id":"710044c0-da11-4f1f-a7fa-73ad7e3495cf","place":"/sales/0668a13e0df7701e6ab27771fd08fe6e#correction","path":"/sales/0668a13e0df7701e6ab27771fd08fe6e","key":"0668a13e0df7701e6ab27771fd08fe6e[]","presets":[],"changes":[[["verdicts","[\"./src/sales.Verdict\",\"2\"]","theirs"],"{\"kind\":\"parsed\",\"isOptional\":false,\"names\":[],\"parts\":[],\"rowKey\":null,\"hasPassword\":false}",[0,"b","b",null,false,[]],[0,"d","d",null,false,[]],[2,[0,2,4],1924507999]],[["paid"],"{\"kind\":\"number\",\"isOptional\":true,\"names\":[],\"parts\":[],\"rowKey\":null,\"hasPassword\":false}",[1,"590000","590000",null,false,[]],[1,"390.000","390000",null,false,[]]]],"fields":{"paid":[{"label":"Rupiah paid","text":"390.000"}]},"changedAt":1803891600450}