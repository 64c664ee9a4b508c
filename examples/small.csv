arrival_us,sensor,event_us,w,x,y,z
2000,hip,0,1,0,0,0
9000,knee,0,1,0,0,0
22000,hip,20000,0.8,0,0,0.6
31000,knee,20000,0.6,0.8,0,0
60000,hip,10000,1,0,0,0
