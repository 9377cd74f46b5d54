customer,plan,item,units,unit_price,amount
hal,payg,allowance,100,0.00,0.00
hal,payg,tier 1,30,0.01,0.30
hal,payg,waived,0,,-0.30
hal,payg,total,130,,0.00
ivy,payg,allowance,100,0.00,0.00
ivy,payg,tier 1,50,0.01,0.50
ivy,payg,total,150,,0.50
