{"journal":{"tickets":[
{"title":"Notice","customer":"","stock":"","order":500,"finishing":0,"passes":[{"side":"front","ink":"black"},{"side":"front","ink":"black"}],"turn":"sideways"}
],"entries":[
{"job":0,"at":"2027-03-01T09:00:00.000252Z","original":{"issue":[0,1000]},"corrections":[]},
{"job":0,"at":"2027-03-01T09:00:00.000252Z","original":{"begin":0},"corrections":[]},
{"job":0,"at":"2027-03-01T09:00:00.000252Z","original":"hang_plates","corrections":[]},
{"job":0,"at":"2027-03-01T09:00:00.000252Z","original":{"load":0},"corrections":[]},
{"job":0,"at":"2027-03-01T09:00:00.000252Z","original":{"check_register":[0.05,0]},"corrections":[]},
{"job":0,"at":"2027-03-01T09:00:00.000252Z","original":{"read_inks":[[{"ink":"black","density":1.70}],0]},"corrections":[]},
{"job":0,"at":"2027-03-01T09:00:00.000252Z","original":{"pull":[200,{"register":0.05,"inks":[{"ink":"black","density":1.70}],"defect":"hickeys"}]},"corrections":[]},
{"job":0,"at":"2027-03-01T09:00:00.000252Z","original":{"sort":[0,190,10]},"corrections":[]},
{"job":0,"at":"2027-03-01T09:00:00.000252Z","original":{"pull":[220,{"register":0.05,"inks":[{"ink":"black","density":1.50}]}]},"corrections":[]}
]},"seconds_ahead":0}
