customer,plan,item,units,unit_price,amount
ada,starter,10 of 30 days,0,,0.00
ada,starter,allowance,333,0.00,0.00
ada,starter,tier 1,3333,0.01,33.33
ada,starter,tier 2,1334,0.0025,3.34
ada,bulk,20 of 30 days,0,,0.00
ada,bulk,tier 2,70000,0.003,210.00
ada,bulk,total,75000,,246.67
