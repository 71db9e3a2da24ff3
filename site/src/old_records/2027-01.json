{"journal":{"tickets":[
{"title":"Harbor map","customer":"Ellery Harbor Board","stock":"80 lb matte","order":900,"finishing":20,"passes":[{"side":"front","ink":"black","second_ink":"cyan"},{"side":"front","ink":"magenta","second_ink":"yellow"},{"side":"back","ink":"warm_red","second_ink":"reflex_blue"},{"side":"back","ink":"green"}],"turn":"sideways"},
{"title":"Raffle tickets","customer":"","stock":"","order":100,"finishing":0,"passes":[{"side":"front","ink":"black"}],"turn":"sideways"},
{"title":"Hymn sheet","customer":"","stock":"","order":1000,"finishing":50,"passes":[{"side":"front","ink":"black"},{"side":"back","ink":"black"}],"turn":"tumble"}
],"entries":[
{"job":0,"at":"2027-01-07T06:00:00.250Z","original":{"issue":[0,1000]},"corrections":[]},
{"job":0,"at":"2027-01-07T06:01:00.250Z","original":{"begin":0},"corrections":[]},
{"job":0,"at":"2027-01-07T06:06:00.250Z","original":"hang_plates","corrections":[]},
{"job":0,"at":"2027-01-07T06:07:00.250Z","original":{"load":0},"corrections":[]},
{"job":0,"at":"2027-01-07T06:09:00.250Z","original":{"check_register":[0.11,10]},"corrections":[]},
{"job":0,"at":"2027-01-07T06:11:00.250Z","original":{"check_register":[0.10,10]},"corrections":[]},
{"job":0,"at":"2027-01-07T06:13:00.250Z","original":{"read_inks":[[{"ink":"black","density":1.62},{"ink":"cyan","density":1.40}],10]},"corrections":[]},
{"job":0,"at":"2027-01-07T06:15:00.250Z","original":{"read_inks":[[{"ink":"black","density":1.70},{"ink":"cyan","density":1.48}],10]},"corrections":[]},
{"job":0,"at":"2027-01-07T06:17:00.250Z","original":{"read_inks":[[{"ink":"black","density":1.63},{"ink":"cyan","density":1.33}],10]},"corrections":[]},
{"job":0,"at":"2027-01-07T06:26:00.250Z","original":{"run_out":[0,0]},"corrections":[]},
{"job":0,"at":"2027-01-07T06:27:00.250Z","original":{"pull":[null,{"register":0.10,"inks":[{"ink":"black","density":1.77},{"ink":"cyan","density":1.47}]}]},"corrections":[]},
{"job":0,"at":"2027-01-07T06:31:00.250Z","original":{"wash_up":[true,true]},"corrections":[]},
{"job":0,"at":"2027-01-07T07:56:00.250Z","original":{"rub":[0,true]},"corrections":[]},
{"job":0,"at":"2027-01-07T07:56:00.250Z","original":{"begin":1},"corrections":[]},
{"job":0,"at":"2027-01-07T08:01:00.250Z","original":"hang_plates","corrections":[]},
{"job":0,"at":"2027-01-07T08:02:00.250Z","original":{"load":0},"corrections":[]},
{"job":0,"at":"2027-01-07T08:04:00.250Z","original":{"check_register":[0.05,10]},"corrections":[]},
{"job":0,"at":"2027-01-07T08:06:00.250Z","original":{"read_inks":[[{"ink":"magenta","density":1.38},{"ink":"yellow","density":0.98}],10]},"corrections":[]},
{"job":0,"at":"2027-01-07T08:15:00.250Z","original":{"run_out":[0,0]},"corrections":[]},
{"job":0,"at":"2027-01-07T08:16:00.250Z","original":{"pull":[null,{"register":0.05,"inks":[{"ink":"magenta","density":1.52},{"ink":"yellow","density":1.12}]}]},"corrections":[]},
{"job":0,"at":"2027-01-07T08:20:00.250Z","original":{"wash_up":[true,false]},"corrections":[]},
{"job":0,"at":"2027-01-07T09:45:00.250Z","original":{"rub":[0,false]},"corrections":[]},
{"job":0,"at":"2027-01-07T10:15:00.250Z","original":{"rub":[0,true]},"corrections":[]},
{"job":0,"at":"2027-01-07T10:15:00.250Z","original":{"begin":2},"corrections":[]},
{"job":0,"at":"2027-01-07T10:20:00.250Z","original":"hang_plates","corrections":[]},
{"job":0,"at":"2027-01-07T10:21:00.250Z","original":{"load":0},"corrections":[]},
{"job":0,"at":"2027-01-07T10:23:00.250Z","original":{"check_register":[0.05,10]},"corrections":[]},
{"job":0,"at":"2027-01-07T10:25:00.250Z","original":{"read_inks":[[{"ink":"warm_red","density":1.23},{"ink":"reflex_blue","density":1.48}],10]},"corrections":[]},
{"job":0,"at":"2027-01-07T10:34:00.250Z","original":{"run_out":[0,0]},"corrections":[]},
{"job":0,"at":"2027-01-07T10:35:00.250Z","original":{"pull":[null,{"register":0.05,"inks":[{"ink":"warm_red","density":1.37},{"ink":"reflex_blue","density":1.62}]}]},"corrections":[]},
{"job":0,"at":"2027-01-07T10:39:00.250Z","original":{"wash_up":[false,true]},"corrections":[]},
{"job":0,"at":"2027-01-07T12:04:00.250Z","original":{"rub":[0,true]},"corrections":[]},
{"job":0,"at":"2027-01-07T12:04:00.250Z","original":{"begin":3},"corrections":[]},
{"job":0,"at":"2027-01-07T12:09:00.250Z","original":"hang_plates","corrections":[]},
{"job":0,"at":"2027-01-07T12:10:00.250Z","original":{"load":0},"corrections":[]},
{"job":0,"at":"2027-01-07T12:12:00.250Z","original":{"check_register":[0.05,10]},"corrections":[]},
{"job":0,"at":"2027-01-07T12:14:00.250Z","original":{"read_inks":[[{"ink":"green","density":1.18}],10]},"corrections":[]},
{"job":0,"at":"2027-01-07T12:39:00.250Z","original":{"run_out":[0,0]},"corrections":[]},
{"job":0,"at":"2027-01-07T12:40:00.250Z","original":{"pull":[null,{"register":0.05,"inks":[{"ink":"green","density":1.32}]}]},"corrections":[]},
{"job":0,"at":"2027-01-07T12:44:00.250Z","original":{"wash_up":[false,false]},"corrections":[]},
{"job":0,"at":"2027-01-07T14:09:00.250Z","original":{"rub":[0,true]},"corrections":[]},
{"job":0,"at":"2027-01-07T14:10:00.250Z","original":{"change_order":[870,"Ms. Okafor"]},"corrections":[]},
{"job":0,"at":"2027-01-07T14:11:00.250Z","original":"finish","corrections":[]},
{"job":1,"at":"2027-01-07T14:12:00.250Z","original":{"issue":[0,200]},"corrections":[]},
{"job":1,"at":"2027-01-07T14:13:00.250Z","original":{"begin":0},"corrections":[]},
{"job":1,"at":"2027-01-07T14:14:00.250Z","original":"hang_plates","corrections":[]},
{"job":1,"at":"2027-01-07T14:15:00.250Z","original":{"load":0},"corrections":[]},
{"job":1,"at":"2027-01-07T14:16:00.250Z","original":{"wash_up":[false,false]},"corrections":[]},
{"job":1,"at":"2027-01-07T14:17:00.250Z","original":"cancel","corrections":[]},
{"job":1,"at":"2027-01-07T13:17:00.250Z","original":{"note":"The café called it \"off\""},"corrections":[]},
{"job":2,"at":"2027-01-07T14:18:00.250Z","original":{"issue":[0,600]},"corrections":[]},
{"job":2,"at":"2027-01-07T14:18:00.250Z","original":{"issue":[1,600]},"corrections":[]},
{"job":2,"at":"2027-01-07T14:19:00.250Z","original":{"begin":0},"corrections":[]},
{"job":2,"at":"2027-01-07T14:24:00.250Z","original":"hang_plates","corrections":[]},
{"job":2,"at":"2027-01-07T14:25:00.250Z","original":{"load":1},"corrections":[]},
{"job":2,"at":"2027-01-07T14:26:00.250Z","original":{"load":0},"corrections":[]},
{"job":2,"at":"2027-01-07T14:27:00.250Z","original":{"check_register":[0.05,10]},"corrections":[]},
{"job":2,"at":"2027-01-07T14:29:00.250Z","original":{"read_inks":[[{"ink":"black","density":1.70}],10]},"corrections":[]},
{"job":2,"at":"2027-01-07T14:31:00.250Z","original":{"pull":[100,{"register":0.05,"inks":[{"ink":"black","density":1.70}]}]},"corrections":[]},
{"job":2,"at":"2027-01-07T14:32:00.250Z","original":{"pull":[110,{"register":0.05,"inks":[{"ink":"black","density":1.70}],"defect":"hickeys"}]},"corrections":[]},
{"job":2,"at":"2027-01-07T14:33:00.250Z","original":{"pull":[120,{"register":0.05,"inks":[{"ink":"black","density":1.70}],"defect":"scumming"}]},"corrections":[]},
{"job":2,"at":"2027-01-07T14:34:00.250Z","original":{"sort":[0,12,3]},"corrections":[]},
{"job":2,"at":"2027-01-07T14:35:00.250Z","original":{"pull":[130,{"register":0.05,"inks":[{"ink":"black","density":1.70}],"defect":"slur"}]},"corrections":[]},
{"job":2,"at":"2027-01-07T14:36:00.250Z","original":{"pull":[140,{"register":0.05,"inks":[{"ink":"black","density":1.70}],"defect":"set_off"}]},"corrections":[]},
{"job":2,"at":"2027-01-07T14:37:00.250Z","original":{"write_off":[0,40,"Damp"]},"corrections":[]},
{"job":2,"at":"2027-01-07T14:38:00.250Z","original":{"pull":[500,{"register":0.05,"inks":[{"ink":"black","density":1.70}]}]},"corrections":[]},
{"job":2,"at":"2027-01-07T14:39:00.250Z","original":{"run_out":[0,5]},"corrections":[{"at":"2027-01-07T16:16:00.250Z","reason":"Recounted","operation":{"run_out":[0,10]}}]},
{"job":2,"at":"2027-01-07T14:40:00.250Z","original":{"load":1},"corrections":[]},
{"job":2,"at":"2027-01-07T14:41:00.250Z","original":{"pull":[50,{"register":0.05,"inks":[{"ink":"black","density":1.70}],"defect":"creasing"}]},"corrections":[]},
{"job":2,"at":"2027-01-07T14:42:00.250Z","original":{"pull":[60,{"register":0.05,"inks":[{"ink":"black","density":1.70}]}]},"corrections":[]},
{"job":2,"at":"2027-01-07T14:47:00.250Z","original":{"run_out":[1,0]},"corrections":[]},
{"job":2,"at":"2027-01-07T14:48:00.250Z","original":{"write_off":[1,30,"Skid tipped"]},"corrections":[]},
{"job":2,"at":"2027-01-07T14:49:00.250Z","original":{"issue":[2,300]},"corrections":[]},
{"job":2,"at":"2027-01-07T14:50:00.250Z","original":{"load":2},"corrections":[]},
{"job":2,"at":"2027-01-07T14:51:00.250Z","original":{"pull":[20,{"register":0.05,"inks":[{"ink":"black","density":1.70}],"defect":"slur"}]},"corrections":[]},
{"job":2,"at":"2027-01-07T16:11:00.250Z","original":{"rub":[0,false]},"corrections":[{"at":"2027-01-07T16:18:00.250Z","reason":"Wrong pile"},{"at":"2027-01-07T16:19:00.250Z","reason":"Right after all","operation":{"rub":[0,false]}}]},
{"job":2,"at":"2027-01-07T16:12:00.250Z","original":{"sort":[1,50,0]},"corrections":[{"at":"2027-01-07T16:17:00.250Z","reason":"Not sorted yet"}]},
{"job":2,"at":"2027-01-07T16:13:00.250Z","original":{"adjust":{"register":0.04,"density":0.10,"pull_every":15,"drying":45,"drying_after_smear":20,"make_ready":40,"running_waste":2.5}},"corrections":[]},
{"job":2,"at":"2027-01-07T16:14:00.250Z","original":{"pull":[80,{"register":0.05,"inks":[{"ink":"black","density":1.70}]}]},"corrections":[]},
{"job":2,"at":"2027-01-07T16:15:00.250Z","original":{"pull":[100,{"register":0.04,"inks":[{"ink":"black","density":1.80}]}]},"corrections":[]}
]},"seconds_ahead":3600}
