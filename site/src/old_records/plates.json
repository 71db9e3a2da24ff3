{"journal":{"tickets":[
{"title":"Notice","customer":"","stock":"","order":500,"finishing":0,"passes":[{"side":"front","ink":"black"},{"side":"back","ink":"green"}],"turn":"sideways"}
],"entries":[
{"job":0,"at":"2027-01-08T09:00:00Z","original":{"issue":[0,1000]},"edition":"second"},
{"job":0,"at":"2027-01-08T09:01:00Z","original":{"begin":0},"edition":"second"},
{"job":0,"at":"2027-01-08T09:02:00Z","original":{"hang_plates_in":{"first":"black"}},"edition":"second"},
{"job":0,"at":"2027-01-08T09:03:00Z","original":{"load":0},"edition":"second"},
{"job":0,"at":"2027-01-08T09:04:00Z","original":{"check_register":[0.05,0]},"edition":"second"},
{"job":0,"at":"2027-01-08T09:05:00Z","original":{"read_inks":[[{"ink":"black","density":1.70}],0]},"edition":"second"},
{"job":0,"at":"2027-01-08T09:06:00Z","original":{"run_out":[0,0]},"edition":"second"},
{"job":0,"at":"2027-01-08T09:07:00Z","original":{"pull":[null,{"register":0.05,"inks":[{"ink":"black","density":1.70}]}]},"edition":"second"},
{"job":0,"at":"2027-01-08T09:08:00Z","original":{"wash_up":[false,false]},"corrections":[{"at":"2027-01-08T11:03:00Z","reason":"Wrong box","operation":{"wash_up":[true,false]}}],"edition":"second"},
{"job":0,"at":"2027-01-08T11:00:00Z","original":{"rub":[0,true]},"edition":"second"},
{"job":0,"at":"2027-01-08T11:01:00Z","original":{"begin":1},"edition":"second"},
{"job":0,"at":"2027-01-08T11:02:00Z","original":{"hang_plates_in":{"second":"green"}},"edition":"second"}
]},"seconds_ahead":0}
