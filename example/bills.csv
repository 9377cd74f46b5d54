customer,plan,item,units,unit_price,amount
ada,starter,allowance,1000,0.00,0.00
ada,starter,tier 1,10000,0.01,100.00
ada,starter,tier 2,1500,0.0025,3.75
ada,starter,total,12500,,103.75
bo,starter,allowance,500,0.00,0.00
bo,starter,tier 1,200,0.01,2.00
bo,starter,minimum,0,,3.00
bo,starter,total,700,,5.00
cy,starter,allowance,1000,0.00,0.00
cy,starter,tier 1,10000,0.01,100.00
cy,starter,tier 2,79000,0.0025,197.50
cy,starter,cap,0,,-97.50
cy,starter,total,90000,,200.00
"Dee, Inc.",bulk,tier 1,100000,0.004,400.00
"Dee, Inc.",bulk,total,100000,,400.00
eve,bulk,tier 2,100001,0.003,300.00
eve,bulk,total,100001,,300.00
