{"journal":{"tickets":[
{"title":"Notice","customer":"","stock":"","order":500,"finishing":0,"passes":[{"side":"front","ink":"black"},{"side":"back","ink":"black"}],"turn":"sideways"}
],"entries":[
{"job":0,"at":"2027-01-08T09:00:00Z","original":{"issue":[0,1100]},"edition":"second"},
{"job":0,"at":"2027-01-08T09:01:00Z","original":{"return_to_stock":[0,300]},"corrections":[{"at":"2027-01-08T09:02:00Z","reason":"Miscounted","operation":{"return_to_stock":[0,100]}}],"edition":"second"},
{"job":0,"at":"2027-01-08T09:02:00Z","original":{"begin":0},"edition":"second"},
{"job":0,"at":"2027-01-08T09:03:00Z","original":"hang_plates","edition":"second"},
{"job":0,"at":"2027-01-08T09:04:00Z","original":{"load":0},"edition":"second"},
{"job":0,"at":"2027-01-08T09:05:00Z","original":{"check_register":[0.05,0]},"edition":"second"},
{"job":0,"at":"2027-01-08T09:06:00Z","original":{"read_inks":[[{"ink":"black","density":1.70}],0]},"edition":"second"},
{"job":0,"at":"2027-01-08T09:07:00Z","original":{"stop":[0,1,800,0,"Order filled"]},"edition":"second"},
{"job":0,"at":"2027-01-08T09:08:00Z","original":{"write_off":[1,10,"Torn"]},"edition":"second"},
{"job":0,"at":"2027-01-08T09:09:00Z","original":{"return_to_stock":[1,190]},"edition":"second"}
]},"seconds_ahead":0}
