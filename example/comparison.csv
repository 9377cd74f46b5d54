customer,plan,units,current,proposed,change,outcome
ada,starter,12500,103.75,101.25,-2.50,gains
bo,starter,700,5.00,8.00,3.00,loses
cy,starter,90000,200.00,200.00,0.00,same
"Dee, Inc.",bulk,100000,400.00,350.00,-50.00,gains
eve,bulk,100001,300.00,350.00,50.00,loses
