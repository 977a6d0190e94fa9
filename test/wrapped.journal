33968a23 [{"received":[{"address":"p1@x.org","sender":"p1@x.org","fingerprint":"d6e0e6f096f7d701364253ba1183dcc4","from":"p1@x.org"},"Please vote for the Clean Rivers Act this spring.\n\nThe report at\nhttps://rivers.example.org/reports/2027/state-of-our-water.pdf shows\nthat half of our rivers are unsafe."]},{"received":[{"address":"p2@x.org","sender":"p2@x.org","fingerprint":"4c170b6c04c3501599991bbb7861914c","from":"p2@x.org"},"Please vote for the Clean Rivers Act this spring.\n\nThe report at\nhttps://rivers.example.org/reports/2027/state-of-our-water.pdf shows\nthat half of our rivers are unsafe."]}]
e3cc9f25 [{"discovered":[{"sentences":{"please vote for the clean rivers act this spring":9,"https rivers example org reports 2027 state of our water pdf shows that half of our rivers are unsafe":19}},[{"parts":[{"fixed":"Please vote for the Clean Rivers Act this spring."}],"is_opening":false},{"parts":[{"fixed":"The report at"}],"is_opening":false},{"parts":[{"fixed":"https://rivers.example.org/reports/2027/state-of-our-water.pdf shows\nthat half of our rivers are unsafe."}],"is_opening":false}]]}]
301e1b9f [{"filed":[0,{"campaign":0,"known_lines":3,"pieces":[{"copied":[0,[]]},{"spacing":"\n\n"},{"copied":[1,[]]},{"spacing":"\n"},{"copied":[2,[]]}]}]},{"filed":[1,{"campaign":0,"known_lines":3,"pieces":[{"copied":[0,[]]},{"spacing":"\n\n"},{"copied":[1,[]]},{"spacing":"\n"},{"copied":[2,[]]}]}]}]
