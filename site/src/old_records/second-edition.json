{"journal":{"tickets":[
{"title":"Notice","customer":"","stock":"","order":500,"finishing":0,"passes":[{"side":"front","ink":"black"},{"side":"front","ink":"black"}],"turn":"sideways"}
],"entries":[
{"job":0,"at":"2027-01-08T09:00:00Z","original":{"issue":[0,1000]},"corrections":[],"edition":"second"},
{"job":0,"at":"2027-01-08T09:01:00Z","original":{"issue":[1,500]},"corrections":[],"edition":"second"},
{"job":0,"at":"2027-01-08T09:02:00Z","original":{"issue":[2,100]},"corrections":[],"edition":"second"},
{"job":0,"at":"2027-01-08T09:03:00Z","original":{"begin":0},"corrections":[],"edition":"second"},
{"job":0,"at":"2027-01-08T09:04:00Z","original":"hang_plates","corrections":[],"edition":"second"},
{"job":0,"at":"2027-01-08T09:05:00Z","original":{"load":0},"corrections":[],"edition":"second"},
{"job":0,"at":"2027-01-08T09:06:00Z","original":{"check_register":[0.05,0]},"corrections":[],"edition":"second"},
{"job":0,"at":"2027-01-08T09:07:00Z","original":{"read_inks":[[{"ink":"black","density":1.70}],0]},"corrections":[],"edition":"second"},
{"job":0,"at":"2027-01-08T09:08:00Z","original":{"pull":[200,{"register":0.05,"inks":[{"ink":"black","density":1.50}]}]},"corrections":[],"edition":"second"},
{"job":0,"at":"2027-01-08T09:09:00Z","original":{"pull":[300,{"register":0.05,"inks":[{"ink":"black","density":1.70}]}]},"corrections":[],"edition":"second"},
{"job":0,"at":"2027-01-08T09:10:00Z","original":{"pull":[400,{"register":0.05,"inks":[{"ink":"black","density":1.50}]}]},"corrections":[],"edition":"second"},
{"job":0,"at":"2027-01-08T09:11:00Z","original":{"sort":[0,150,20]},"corrections":[],"edition":"second"},
{"job":0,"at":"2027-01-08T09:12:00Z","original":{"feeder_write_off":[0,160,true,"Dropped"]},"corrections":[],"edition":"second"},
{"job":0,"at":"2027-01-08T09:13:00Z","original":{"feeder_write_off":[0,40,false,"Damp"]},"corrections":[],"edition":"second"},
{"job":0,"at":"2027-01-08T09:14:00Z","original":{"pull":[450,{"register":0.05,"inks":[{"ink":"black","density":1.50}]}]},"corrections":[],"edition":"second"},
{"job":0,"at":"2027-01-08T09:15:00Z","original":{"sort":[0,270,0]},"corrections":[],"edition":"second"},
{"job":0,"at":"2027-01-08T09:16:00Z","original":{"run_out":[0,0]},"corrections":[],"edition":"second"},
{"job":0,"at":"2027-01-08T09:17:00Z","original":{"pull":[null,{"register":0.05,"inks":[{"ink":"black","density":1.50}]}]},"corrections":[],"edition":"second"},
{"job":0,"at":"2027-01-08T09:18:00Z","original":{"sort":[0,650,0]},"corrections":[],"edition":"second"},
{"job":0,"at":"2027-01-08T09:19:00Z","original":{"hold":[0,140,"Slur"]},"corrections":[],"edition":"second"},
{"job":0,"at":"2027-01-08T09:20:00Z","original":{"move_clock":600},"corrections":[],"edition":"second"},
{"job":0,"at":"2027-01-08T09:21:00Z","original":{"load":1},"corrections":[],"edition":"second"},
{"job":0,"at":"2027-01-08T09:22:00Z","original":{"run_out":[1,0]},"corrections":[],"edition":"second"},
{"job":0,"at":"2027-01-08T09:23:00Z","original":{"pull":[null,{"register":0.05,"inks":[{"ink":"black","density":1.50}]}]},"corrections":[],"edition":"second"},
{"job":0,"at":"2027-01-08T09:24:00Z","original":{"sort":[1,500,0]},"corrections":[],"edition":"second"},
{"job":0,"at":"2027-01-08T09:25:00Z","original":{"wash_up":[true,true]},"corrections":[],"edition":"second"},
{"job":0,"at":"2027-01-08T09:26:00Z","original":{"begin":0},"corrections":[],"edition":"second"},
{"job":0,"at":"2027-01-08T09:27:00Z","original":"hang_plates","corrections":[],"edition":"second"},
{"job":0,"at":"2027-01-08T09:28:00Z","original":{"load":2},"corrections":[],"edition":"second"},
{"job":0,"at":"2027-01-08T09:29:00Z","original":{"check_register":[0.05,0]},"corrections":[],"edition":"second"},
{"job":0,"at":"2027-01-08T09:30:00Z","original":{"read_inks":[[{"ink":"black","density":1.70}],0]},"corrections":[],"edition":"second"},
{"job":0,"at":"2027-01-08T09:31:00Z","original":{"pull":[50,{"register":0.05,"inks":[{"ink":"black","density":1.50}]}]},"corrections":[],"edition":"second"}
]},"seconds_ahead":600}
