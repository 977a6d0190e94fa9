{"from": "Ann Lee <ann@example.org>", "subject": "Pass the Clean Rivers Act", "body": "Dear Senator Park,\n\nI am a nurse who lives in Dayton. Our rivers supply the water that we drink. Please vote for the Clean Rivers Act this spring.\n\nSincerely,\nAnn Lee\n"}
{"from": "Bo Diaz <bo@example.org>", "subject": "Pass the Clean Rivers Act", "body": "Dear Senator Park,\n\nI am a retired teacher who lives in Akron. Our rivers supply the water that we drink. My husband's disability check stopped in March. Can someone call me? Please vote for the Clean Rivers Act this spring.\n\nSincerely,\nBo Diaz\n"}
{"from": "Cy O'Neil <cy@example.org>", "subject": "Pass the Clean Rivers Act", "body": "Dear Senator Park,\n\nI am a farmer who lives in New Albany. Our rivers supply the water that we drink. Please vote for the Clean Rivers Act this spring.\n\nSincerely,\nCy O'Neil\n"}
{"from": "Di Wu <di@example.org>", "subject": "Pass the Clean Rivers Act", "body": "Dear Senator Park,\n\nI am a student who lives in Lima. Our rivers supply the water that we drink. Please vote for the Clean Rivers Act this spring.\n\nSincerely,\nDi Wu\n"}
{"from": "Ed J. Fox <ed@example.org>", "subject": "Pass the Clean Rivers Act", "body": "Dear Senator Park,\n\nI am a plumber who lives in St. Marys. Our rivers supply the water that we drink. Please vote for the Clean Rivers Act this spring.\n\nSincerely,\nEd J. Fox\n"}
{"from": "Ann Lee <ann@example.org>", "subject": "Pass the Clean Rivers Act", "body": "Dear Senator Park,\n\nI am a night nurse who lives in Dayton. Our rivers supply the water that we drink. Please vote for the Clean Rivers Act this spring.\n\nSincerely,\nAnn Lee\n"}
{"from": "flo@example.org", "body": "My passport hasn't come, and I fly on Monday."}
