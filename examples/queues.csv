name,packet_rate,target_us
web,800000,50
storage,2400000,200
backup,300000,1000
control,100,500
trading,500000,10
sensor,20000,5
