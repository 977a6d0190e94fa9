aeaf93d6 [{"received":[{"address":"p1@x.org","sender":"p1@x.org","fingerprint":"d1adb5c1ee00251abf2215f660d6d14e","from":"p1@x.org"},"I am a nurse. Our rivers supply the water that we drink. Please vote for the Clean Rivers Act this spring."]},{"received":[{"address":"p2@x.org","sender":"p2@x.org","fingerprint":"0a588804939d3ef4f989eeeb5ddd25f8","from":"p2@x.org"},"I am a farmer. Our rivers supply the water that we drink. Please vote for the Clean Rivers Act this spring."]},{"received":[{"address":"p3@x.org","sender":"p3@x.org","fingerprint":"295082810739b9bc81628bcea10b9cfc","from":"p3@x.org"},"I am a teacher. Our rivers supply the water that we drink. Please vote for the Clean Rivers Act this spring."]},{"received":[{"address":"p4@x.org","sender":"p4@x.org","fingerprint":"11e1cf1978e716348b5d8ee1441b435f","from":"p4@x.org"},"I am a plumber. Our rivers supply the water that we drink. Please vote for the Clean Rivers Act this spring."]},{"received":[{"address":"p5@x.org","sender":"p5@x.org","fingerprint":"e37934c5a7252a01d003a544cbd48345","from":"p5@x.org"},"I am a student. Our rivers supply the water that we drink. Please vote for the Clean Rivers Act this spring."]},{"received":[{"address":"p6@x.org","sender":"p6@x.org","fingerprint":"d95052a1e5c56d3b583e87638f27452e","from":"p6@x.org"},"I am a driver. Our rivers supply the water that we drink. Please vote for the Clean Rivers Act this spring."]}]
bf93fc1c [{"discovered":[{"sentences":{"our rivers supply the water that we drink":8,"please vote for the clean rivers act this spring":9}},[{"parts":[{"fixed":"I am a "},{"blank":"phrase"},{"fixed":"."}],"is_opening":false},{"parts":[{"fixed":"Our rivers supply the water that we drink."}],"is_opening":false},{"parts":[{"fixed":"Please vote for the Clean Rivers Act this spring."}],"is_opening":false}]]}]
9b1adfa0 [{"filed":[0,{"campaign":0,"known_lines":3,"pieces":[{"copied":[0,["nurse"]]},{"spacing":" "},{"copied":[1,[]]},{"spacing":" "},{"copied":[2,[]]}],"overlaps":[]}]},{"filed":[1,{"campaign":0,"known_lines":3,"pieces":[{"copied":[0,["farmer"]]},{"spacing":" "},{"copied":[1,[]]},{"spacing":" "},{"copied":[2,[]]}],"overlaps":[]}]},{"filed":[2,{"campaign":0,"known_lines":3,"pieces":[{"copied":[0,["teacher"]]},{"spacing":" "},{"copied":[1,[]]},{"spacing":" "},{"copied":[2,[]]}],"overlaps":[]}]},{"filed":[3,{"campaign":0,"known_lines":3,"pieces":[{"copied":[0,["plumber"]]},{"spacing":" "},{"copied":[1,[]]},{"spacing":" "},{"copied":[2,[]]}],"overlaps":[]}]},{"filed":[4,{"campaign":0,"known_lines":3,"pieces":[{"copied":[0,["student"]]},{"spacing":" "},{"copied":[1,[]]},{"spacing":" "},{"copied":[2,[]]}],"overlaps":[]}]},{"filed":[5,{"campaign":0,"known_lines":3,"pieces":[{"copied":[0,["driver"]]},{"spacing":" "},{"copied":[1,[]]},{"spacing":" "},{"copied":[2,[]]}],"overlaps":[]}]}]
e53854ad [{"received":[{"address":"p7@x.org","sender":"p7@x.org","fingerprint":"aac46b8ebc46db83df6ae422342b3359","from":"p7@x.org"},"Our rivers supply the water that we drink. Please vote for the Clean Rivers Act this spring. I am a cancer patient."]},{"filed":[6,{"campaign":0,"known_lines":3,"pieces":[{"copied":[1,[]]},{"spacing":" "},{"copied":[2,[]]},{"spacing":" "},{"copied":[0,["cancer patient"]]}],"overlaps":[]}]},{"received":[{"address":"p8@x.org","sender":"p8@x.org","fingerprint":"1b03417769ec01b2663c7952f5ec7ee2","from":"p8@x.org"},"I am a nurse. Our rivers supply the water that we drink. Please vote for the Clean Rivers Act this spring. I am a cancer patient."]},{"filed":[7,{"campaign":0,"known_lines":3,"pieces":[{"copied":[0,["nurse"]]},{"spacing":" "},{"copied":[1,[]]},{"spacing":" "},{"copied":[2,[]]},{"spacing":" "},{"added":"I am a cancer patient."}],"overlaps":[]}]},{"received":[{"address":"p9@x.org","sender":"p9@x.org","fingerprint":"014d18af9d0c728e3583f5c7bdf96382","from":"p9@x.org"},"I am a farmer. Our rivers supply the water that we drink. Please vote for the Clean Rivers Act this spring. I am a cancer patient."]},{"filed":[8,{"campaign":0,"known_lines":3,"pieces":[{"copied":[0,["farmer"]]},{"spacing":" "},{"copied":[1,[]]},{"spacing":" "},{"copied":[2,[]]},{"spacing":" "},{"added":"I am a cancer patient."}],"overlaps":[]}]},{"received":[{"address":"p10@x.org","sender":"p10@x.org","fingerprint":"7e485a75a7d6f955422d4ee7c81560bc","from":"p10@x.org"},"I am a teacher. Our rivers supply the water that we drink. Please vote for the Clean Rivers Act this spring. I am a cancer patient."]},{"filed":[9,{"campaign":0,"known_lines":3,"pieces":[{"copied":[0,["teacher"]]},{"spacing":" "},{"copied":[1,[]]},{"spacing":" "},{"copied":[2,[]]},{"spacing":" "},{"added":"I am a cancer patient."}],"overlaps":[]}]},{"received":[{"address":"p11@x.org","sender":"p11@x.org","fingerprint":"d6850027ee09be0a92afa6121bf0d843","from":"p11@x.org"},"I am a plumber. Our rivers supply the water that we drink. Please vote for the Clean Rivers Act this spring. I am a cancer patient."]},{"filed":[10,{"campaign":0,"known_lines":3,"pieces":[{"copied":[0,["plumber"]]},{"spacing":" "},{"copied":[1,[]]},{"spacing":" "},{"copied":[2,[]]},{"spacing":" "},{"added":"I am a cancer patient."}],"overlaps":[]}]},{"received":[{"address":"p12@x.org","sender":"p12@x.org","fingerprint":"eeb340d1c7da1b05c9aabcc7fe69e80c","from":"p12@x.org"},"I am a student. Our rivers supply the water that we drink. Please vote for the Clean Rivers Act this spring. I am a cancer patient."]},{"filed":[11,{"campaign":0,"known_lines":3,"pieces":[{"copied":[0,["student"]]},{"spacing":" "},{"copied":[1,[]]},{"spacing":" "},{"copied":[2,[]]},{"spacing":" "},{"added":"I am a cancer patient."}],"overlaps":[]}]}]
5e58900d [{"learned":[0,[{"parts":[{"fixed":"I am a cancer patient."}],"is_opening":false}]]}]
2ac836b6 [{"filed":[7,{"campaign":0,"known_lines":4,"pieces":[{"copied":[0,["nurse"]]},{"spacing":" "},{"copied":[1,[]]},{"spacing":" "},{"copied":[2,[]]},{"spacing":" "},{"copied":[3,[]]}],"overlaps":[]}]},{"filed":[8,{"campaign":0,"known_lines":4,"pieces":[{"copied":[0,["farmer"]]},{"spacing":" "},{"copied":[1,[]]},{"spacing":" "},{"copied":[2,[]]},{"spacing":" "},{"copied":[3,[]]}],"overlaps":[]}]},{"filed":[9,{"campaign":0,"known_lines":4,"pieces":[{"copied":[0,["teacher"]]},{"spacing":" "},{"copied":[1,[]]},{"spacing":" "},{"copied":[2,[]]},{"spacing":" "},{"copied":[3,[]]}],"overlaps":[]}]},{"filed":[10,{"campaign":0,"known_lines":4,"pieces":[{"copied":[0,["plumber"]]},{"spacing":" "},{"copied":[1,[]]},{"spacing":" "},{"copied":[2,[]]},{"spacing":" "},{"copied":[3,[]]}],"overlaps":[]}]},{"filed":[11,{"campaign":0,"known_lines":4,"pieces":[{"copied":[0,["student"]]},{"spacing":" "},{"copied":[1,[]]},{"spacing":" "},{"copied":[2,[]]},{"spacing":" "},{"copied":[3,[]]}],"overlaps":[]}]}]
97fc3526 [{"overlapped":[6,{"at":4,"line":3}]},{"struck":[0,3]},{"searched":0}]
dcca8a17 [{"approved":[0,{"reply":"Thank you.","lines":4}]}]
3408b439 [{"assigned":[6,"kim"]},{"assigned":[7,"kim"]},{"assigned":[8,"kim"]},{"assigned":[9,"kim"]},{"assigned":[10,"kim"]}]
d518783d [{"replied":0}]
7059ea43 [{"replied":1}]
9a772a30 [{"replied":2}]
3f36b84e [{"replied":3}]
4bc6dc27 [{"replied":4}]
ee874e59 [{"replied":5}]
