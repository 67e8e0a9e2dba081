id,customer,date,amount
INV-1001,Fenwick Wholesale,2026-09-01,3164.70
INV-1002,Fenwick Wholesale,2026-09-03,3868.50
INV-1003,Fenwick Wholesale,2026-09-05,3251.65
INV-1004,Fenwick Wholesale,2026-09-08,3161.10
INV-1005,Fenwick Wholesale,2026-09-10,3528.15
INV-1006,Fenwick Wholesale,2026-09-13,4049.45
INV-1007,Fenwick Wholesale,2026-09-15,1444.50
INV-1008,Fenwick Wholesale,2026-09-17,1410.15
INV-1009,Fenwick Wholesale,2026-09-20,3554.80
INV-1010,Høst Interiors,2026-09-21,1580.30
INV-1011,Fenwick Wholesale,2026-09-22,3317.95
INV-1012,Fenwick Wholesale,2026-09-25,4327.95
INV-1013,Fenwick Wholesale,2026-09-27,4223.60
INV-1014,Brightwater Cafe,2026-09-28,214.60
INV-1015,Fenwick Wholesale,2026-09-29,1420.10
INV-1016,Corvid Print,2026-10-01,450.00
INV-1017,Fenwick Wholesale,2026-10-02,816.80
INV-1018,Fenwick Wholesale,2026-10-04,3126.75
INV-1019,Alder & Finch,2026-10-05,1240.00
INV-1020,Høst Interiors,2026-10-06,427.15
INV-1021,Fenwick Wholesale,2026-10-07,2188.35
INV-1022,Dunmore Garage,2026-10-08,734.20
INV-1023,Fenwick Wholesale,2026-10-09,1129.25
INV-1024,Fenwick Wholesale,2026-10-11,794.20
INV-1025,Brightwater Cafe,2026-10-12,188.35
INV-1026,Elm Street Dental,2026-10-14,640.00
INV-1027,Fenwick Wholesale,2026-10-14,3730.35
INV-1028,Corvid Print,2026-10-15,300.00
INV-1029,Fenwick Wholesale,2026-10-16,4357.90
INV-1030,Alder & Finch,2026-10-19,386.50
INV-1031,Fenwick Wholesale,2026-10-19,474.45
INV-1032,Høst Interiors,2026-10-20,964.80
INV-1033,Fenwick Wholesale,2026-10-21,4102.25
INV-1034,Fenwick Wholesale,2026-10-23,2796.25
INV-1035,Brightwater Cafe,2026-10-26,241.10
INV-1036,Fenwick Wholesale,2026-10-26,3168.70
CN-201,Alder & Finch,2026-10-27,-120.00
INV-1037,Fenwick Wholesale,2026-10-28,4485.50
INV-1038,Dunmore Garage,2026-10-30,518.90
INV-1039,Fenwick Wholesale,2026-10-31,4234.15
INV-1040,Corvid Print,2026-11-02,150.00
INV-1041,Fenwick Wholesale,2026-11-02,4460.30
CN-202,Høst Interiors,2026-11-03,-213.60
INV-1042,Elm Street Dental,2026-11-04,275.50
INV-1043,Fenwick Wholesale,2026-11-04,1232.15
INV-1044,Fenwick Wholesale,2026-11-07,4283.70
INV-1045,Alder & Finch,2026-11-09,912.75
INV-1046,Brightwater Cafe,2026-11-09,197.85
INV-1047,Fenwick Wholesale,2026-11-09,298.30
INV-1048,Høst Interiors,2026-11-11,679.05
INV-1049,Glenrock Hotel,2026-11-12,1872.00
INV-1050,Fenwick Wholesale,2026-11-12,3662.75
INV-1051,Fenwick Wholesale,2026-11-14,613.95
INV-1052,Corvid Print,2026-11-16,600.00
INV-1053,Fenwick Wholesale,2026-11-16,590.25
INV-1054,Elm Street Dental,2026-11-18,410.25
INV-1055,Fenwick Wholesale,2026-11-19,433.65
INV-1056,Corvid Print,2026-11-20,82.40
INV-1057,Dunmore Garage,2026-11-21,1299.00
INV-1058,Fenwick Wholesale,2026-11-21,1446.50
INV-1059,Brightwater Cafe,2026-11-23,263.40
INV-1060,Høst Interiors,2026-11-24,2334.10
INV-1061,Fenwick Wholesale,2026-11-24,1785.55
INV-1062,Corvid Print,2026-11-25,750.00
INV-1063,Fenwick Wholesale,2026-11-26,4129.65
INV-1064,Fenwick Wholesale,2026-11-28,397.10
INV-1065,Fenwick Wholesale,2026-12-01,3240.40
CN-203,Høst Interiors,2026-12-02,-58.75
INV-1066,Fenwick Wholesale,2026-12-03,2338.35
INV-1067,Brightwater Cafe,2026-12-07,305.15
INV-1068,Glenrock Hotel,2026-12-10,936.00
INV-1069,Ivy Lane School,2026-12-14,348.00
INV-1070,Høst Interiors,2026-12-21,512.00
