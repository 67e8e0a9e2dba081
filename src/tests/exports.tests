// The files of invoices and receipts that tests give to the whole program.

pub data Exports { invoices: Text, receipts: Text }

pub const header = "id,customer,date,amount\n"

// R1 pays A and B, and R2 pays B and C.
pub const ann = Exports {
  invoices: header + "A,Ann,2026-01-01,60\nB,Ann,2026-01-02,40\nC,Ann,2026-01-03,25\n",
  receipts: header + "R1,ANN,2026-02-01,100\nR2,Ann,2026-02-02,65\n",
}

// R1 pays A, R2 pays A and B, and R3 pays C.
pub const acme = Exports {
  invoices: header
    + "A,Acme,2026-03-01,100.00\nB,Acme,2026-03-02,250.00\nC,Acme,2026-03-03,40.00\n",
  receipts: header
    + "R1,Acme,2026-03-10,100.00\nR2,Acme,2026-03-11,350.00\nR3,Acme,2026-03-12,40.00\n",
}

// No receipt has an exact fit. R1 is 2.50 short of A and B, and R2 and R3 come to A.
pub const uneven = Exports {
  invoices: header
    + "A,Acme,2026-03-01,100.00\nB,Acme,2026-03-02,250.00\n"
    + "C,Acme,2026-03-03,45.00\nN,Acme,2026-03-04,-20.00\n",
  receipts: header
    + "R1,Acme,2026-03-10,347.50\nR2,Acme,2026-03-11,60.00\n"
    + "R3,Acme,2026-03-12,40.00\nR4,Acme,2026-03-13,300.00\n",
}

// R1, R2 and R5 are clear-cut. R3 has two fits until R5 takes D, and R4 is a near miss.
pub const month = Exports {
  invoices: header
    + "A,Acme,2026-03-01,100.00\nB,Acme,2026-03-02,250.00\n"
    + "N,Acme,2026-03-03,-20.00\nC,Acme,2026-03-04,45.00\n"
    + "D,Bolt,2026-03-05,70.00\nE,Bolt,2026-03-06,30.00\nF,Bolt,2026-03-07,100.00\n"
    + "G,Cork,2026-03-08,500.00\n",
  receipts: header
    + "R1,Acme,2026-03-10,330.00\nR2,Acme,2026-03-11,45.00\nR3,Bolt,2026-03-12,100.00\n"
    + "R4,Cork,2026-03-13,497.50\nR5,Bolt,2026-03-14,70.00\n",
}

// R1 pays A.
pub const single = Exports {
  invoices: header + "A,Acme,2026-01-01,100.00\n",
  receipts: header + "R1,Acme,2026-01-10,100.00\n",
}
