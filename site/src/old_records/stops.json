{"journal":{"tickets":[
{"title":"Notice","customer":"","stock":"","order":500,"finishing":0,"passes":[{"side":"front","ink":"black"},{"side":"back","ink":"black"}],"turn":"sideways"}
],"entries":[
{"job":0,"at":"2027-01-08T09:00:00Z","original":{"issue":[0,1000]},"edition":"second"},
{"job":0,"at":"2027-01-08T09:01:00Z","original":{"begin":0},"edition":"second"},
{"job":0,"at":"2027-01-08T09:02:00Z","original":"hang_plates","edition":"second"},
{"job":0,"at":"2027-01-08T09:03:00Z","original":{"load":0},"edition":"second"},
{"job":0,"at":"2027-01-08T09:04:00Z","original":{"check_register":[0.05,0]},"edition":"second"},
{"job":0,"at":"2027-01-08T09:05:00Z","original":{"read_inks":[[{"ink":"black","density":1.70}],0]},"edition":"second"},
{"job":0,"at":"2027-01-08T09:06:00Z","original":{"pull":[400,{"register":0.05,"inks":[{"ink":"black","density":1.70}]}]},"edition":"second"},
{"job":0,"at":"2027-01-08T09:07:00Z","original":{"stop":[0,1,450,10,"Plate cracked"]},"edition":"second"},
{"job":0,"at":"2027-01-08T09:08:00Z","original":{"load":1},"edition":"second"},
{"job":0,"at":"2027-01-08T09:09:00Z","original":{"stop":[1,2,30,0,"Shift ended"]},"edition":"second"},
{"job":0,"at":"2027-01-08T09:10:00Z","original":{"pull":[null,{"register":0.05,"inks":[{"ink":"black","density":1.50}]}]},"edition":"second"},
{"job":0,"at":"2027-01-08T09:11:00Z","original":{"wash_up":[true,true]},"edition":"second"}
]},"seconds_ahead":0}
