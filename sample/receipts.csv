id,customer,date,amount
R-01,Alder & Finch,2026-11-30,2419.25
R-02,Corvid Print,2026-12-01,750.00
R-03,Dunmore Garage,2026-12-02,1250.60
R-04,Elm Street Dental,2026-12-03,500.00
R-05,Brightwater Cafe,2026-12-04,644.05
R-06,Glenrock Hotel,2026-12-07,1872.00
R-07,Glenrock Hotel,2026-12-08,1872.00
R-08,Høst Interiors,2026-12-09,4665.60
R-09,Fenwick Wholesale,2026-12-11,22468.05
R-10,Fenwick Wholesale,2026-12-15,41807.33
R-11,Brightwater Cafe,2026-12-16,263.40
R-12,Juniper Yoga,2026-12-18,95.00
