73bfb8a4 [{"received":[{"address":"p1@x.org","sender":"p1@x.org","fingerprint":"d1adb5c1ee00251abf2215f660d6d14e","from":"p1@x.org"},"I am a nurse. Our rivers supply the water that we drink. Please vote for the Clean Rivers Act this spring."]},{"received":[{"address":"p2@x.org","sender":"p2@x.org","fingerprint":"0a588804939d3ef4f989eeeb5ddd25f8","from":"p2@x.org"},"I am a farmer. Our rivers supply the water that we drink. Please vote for the Clean Rivers Act this spring."]}]
bf93fc1c [{"discovered":[{"sentences":{"our rivers supply the water that we drink":8,"please vote for the clean rivers act this spring":9}},[{"parts":[{"fixed":"I am a "},{"blank":"phrase"},{"fixed":"."}],"is_opening":false},{"parts":[{"fixed":"Our rivers supply the water that we drink."}],"is_opening":false},{"parts":[{"fixed":"Please vote for the Clean Rivers Act this spring."}],"is_opening":false}]]}]
668fe59b [{"filed":[0,{"campaign":0,"known_lines":3,"pieces":[{"copied":[0,["nurse"]]},{"spacing":" "},{"copied":[1,[]]},{"spacing":" "},{"copied":[2,[]]}]}]},{"filed":[1,{"campaign":0,"known_lines":3,"pieces":[{"copied":[0,["farmer"]]},{"spacing":" "},{"copied":[1,[]]},{"spacing":" "},{"copied":[2,[]]}]}]}]
0318af5c [{"received":[{"address":"p3@x.org","sender":"p3@x.org","fingerprint":"fbb899b7620f55ca9aa6e859f260f637","from":"p3@x.org"},"I am a nurse. Our rivers supply the water that we drink. Please vote for the Clean Rivers Act this spring. I am a cancer patient."]},{"filed":[2,{"campaign":0,"known_lines":3,"pieces":[{"copied":[0,["nurse"]]},{"spacing":" "},{"copied":[1,[]]},{"spacing":" "},{"copied":[2,[]]},{"spacing":" "},{"added":"I am a cancer patient."}]}]},{"received":[{"address":"p4@x.org","sender":"p4@x.org","fingerprint":"e805e116474132e689859f411217fc89","from":"p4@x.org"},"I am a farmer. Our rivers supply the water that we drink. Please vote for the Clean Rivers Act this spring. I am a cancer patient."]},{"filed":[3,{"campaign":0,"known_lines":3,"pieces":[{"copied":[0,["farmer"]]},{"spacing":" "},{"copied":[1,[]]},{"spacing":" "},{"copied":[2,[]]},{"spacing":" "},{"added":"I am a cancer patient."}]}]}]
5e58900d [{"learned":[0,[{"parts":[{"fixed":"I am a cancer patient."}],"is_opening":false}]]}]
59dcac66 [{"filed":[2,{"campaign":0,"known_lines":4,"pieces":[{"copied":[0,["nurse"]]},{"spacing":" "},{"copied":[1,[]]},{"spacing":" "},{"copied":[2,[]]},{"spacing":" "},{"copied":[3,[]]}]}]},{"filed":[3,{"campaign":0,"known_lines":4,"pieces":[{"copied":[0,["farmer"]]},{"spacing":" "},{"copied":[1,[]]},{"spacing":" "},{"copied":[2,[]]},{"spacing":" "},{"copied":[3,[]]}]}]}]
7dc0ebf9 [{"struck":[0,3]}]
f43bed53 [{"received":[{"address":"p5@x.org","sender":"p5@x.org","fingerprint":"fe2b1a9c944ef75ce2d52362a492eb94","from":"p5@x.org"},"Our rivers supply the water that we drink. Please vote for the Clean Rivers Act this spring. I am a cancer patient."]},{"filed":[4,{"campaign":0,"known_lines":4,"pieces":[{"copied":[1,[]]},{"spacing":" "},{"copied":[2,[]]},{"spacing":" "},{"copied":[0,["cancer patient"]]}]}]},{"received":[{"address":"p6@x.org","sender":"p6@x.org","fingerprint":"428fd6991313b29dcf8ce30103f64e0a","from":"p6@x.org"},"Our rivers supply the water that we drink. Please vote for the Clean Rivers Act this spring. I am a cancer patient. Help."]},{"filed":[5,{"campaign":0,"known_lines":4,"pieces":[{"copied":[1,[]]},{"spacing":" "},{"copied":[2,[]]},{"spacing":" "},{"copied":[0,["cancer patient"]]},{"spacing":" "},{"added":"Help."}]}]},{"received":[{"address":"p7@x.org","sender":"p7@x.org","fingerprint":"905735d1722eecb24b02cfaebe1411ab","from":"p7@x.org"},"Our rivers supply the water that we drink. Please vote for the Clean Rivers Act this spring. I am a cancer patient. Call me."]},{"filed":[6,{"campaign":0,"known_lines":4,"pieces":[{"copied":[1,[]]},{"spacing":" "},{"copied":[2,[]]},{"spacing":" "},{"copied":[0,["cancer patient"]]},{"spacing":" "},{"added":"Call me."}]}]},{"received":[{"address":"p8@x.org","sender":"p8@x.org","fingerprint":"56848d46bea3e7e1907103b448250547","from":"p8@x.org"},"I am a flood victim. Our rivers supply the water that we drink. Please vote for the Clean Rivers Act this spring. I am a cook."]},{"filed":[7,{"campaign":0,"known_lines":4,"pieces":[{"copied":[0,["flood victim"]]},{"spacing":" "},{"copied":[1,[]]},{"spacing":" "},{"copied":[2,[]]},{"spacing":" "},{"added":"I am a cook."}]}]}]
d30a3129 [{"assigned":[2,"kim"]},{"assigned":[3,"kim"]},{"assigned":[5,"kim"]},{"assigned":[6,"kim"]},{"assigned":[7,"kim"]}]
71d5bf26 [{"closed":[2,"kim","personal"]}]
f30f7012 [{"closed":[5,"kim","form"]}]
b1563982 [{"approved":[0,{"reply":"Thanks.","lines":4}]}]
d518783d [{"replied":0}]
7059ea43 [{"replied":1}]
4bc6dc27 [{"replied":4}]
ee874e59 [{"replied":5}]
