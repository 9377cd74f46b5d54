customer,plan,units,days
hal,payg,130,30
ivy,payg,150,30
