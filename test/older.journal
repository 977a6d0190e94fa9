c6d4cd26 [{"received":[{"address":"p1@x.org","sender":"p1@x.org","fingerprint":"4580350c078b580da89cbb88ed8bce87"},"Our rivers supply the water that we drink. Please vote for the Clean Rivers Act this spring."]},{"received":[{"address":"p2@x.org","sender":"p2@x.org","fingerprint":"b3f15bd633596c73aa0e299bdc859b44"},"Our rivers supply the water that we drink. Please vote for the Clean Rivers Act this spring."]},{"received":[{"address":"p3@x.org","sender":"p3@x.org","fingerprint":"5ce011c0addc64b790cba3e3b41ecef0"},"Our rivers supply the water that we drink. Please vote for the Clean Rivers Act this spring. My visa has expired."]},{"received":[{"address":"p4@x.org","sender":"p4@x.org","fingerprint":"0b59801736f6af50a02256cdd781a93e"},"Our rivers supply the water that we drink. Please vote for the Clean Rivers Act this spring."]},{"received":[{"address":"p5@x.org","sender":"p5@x.org","fingerprint":"faf1a232d8b4a98782da681104a2db4e"},"Our rivers supply the water that we drink. Please vote for the Clean Rivers Act this spring."]}]
a6654708 [{"discovered":[{"sentences":{"our rivers supply the water that we drink":8,"please vote for the clean rivers act this spring":9}},[{"parts":[{"fixed":"Our rivers supply the water that we drink."}]},{"parts":[{"fixed":"Please vote for the Clean Rivers Act this spring."}]}]]}]
b4f9743f [{"filed":[0,{"campaign":0,"known_lines":2,"pieces":[{"copied":[0,[]]},{"spacing":" "},{"copied":[1,[]]}]}]},{"filed":[1,{"campaign":0,"known_lines":2,"pieces":[{"copied":[0,[]]},{"spacing":" "},{"copied":[1,[]]}]}]},{"filed":[2,{"campaign":0,"known_lines":2,"pieces":[{"copied":[0,[]]},{"spacing":" "},{"copied":[1,[]]},{"spacing":" "},{"added":"My visa has expired."}]}]},{"filed":[3,{"campaign":0,"known_lines":2,"pieces":[{"copied":[0,[]]},{"spacing":" "},{"copied":[1,[]]}]}]},{"filed":[4,{"campaign":0,"known_lines":2,"pieces":[{"copied":[0,[]]},{"spacing":" "},{"copied":[1,[]]}]}]}]
da732ec3 [{"assigned":[2,"kim"]}]
71d5bf26 [{"closed":[2,"kim","personal"]}]
1fe262c0 [{"struck":[0,0]}]
e5d12d73 [{"assigned":[0,"kim"]},{"assigned":[1,"kim"]},{"assigned":[2,"kim"]},{"assigned":[3,"kim"]},{"assigned":[4,"kim"]}]
21275db4 [{"restored":[0,0]}]
